// The terms that the meetings' claims use. None of this is built.

part of meetings

// A team's meeting. Until it has been opened, and once it's over, that's a new one.
spec fn Meetings.of(self, team: Team) -> Meeting<Value, Outcome, Failure> {
  at = @held.find_where(meeting => meeting.is_open_for(team)) else return Meeting { team }
  @held[at]
}

spec fn Meetings.has_changed_only(
  self,
  team: Team,
  earlier: Meetings<Value, Outcome, Failure>,
) -> Bool {
  every other: Team { other == team or identical(@of(other), earlier.of(other)) }
}

spec fn Meeting.is_open_for(self, team: Team) -> Bool { @team == team and @departed != team.size }

spec fn Meeting.is_blank(self) -> Bool {
  @waiting == no_threads
    and @values.is_empty()
    and @choices.is_empty()
    and @outcomes.is_empty()
    and @stage is :no_loop
}

spec fn Meeting.is_new(self) -> Bool { @is_blank() and @breakdown is none and @departed == 0 }

spec fn Meeting.has_just_started(self, plan: Plan) -> Bool {
  identical(self, Meeting<Value, Outcome, Failure> {
    team: @team,
    stage: :under_way(Loop<Value, Failure>.new(plan)),
  })
}

// A round has an offer for each member that's waiting, and a meeting that's over has nothing.
spec fn Meeting.is_valid(self) -> Bool {
  @departed <= @team.size
    and (if @departed == @team.size { @is_blank() })
    and if @breakdown is none {
      @departed == 0
        and @outcomes.is_empty()
        and (@values.is_empty() or (@values.size == @waiting.count() and @choices.is_empty()))
        and (@choices.is_empty() or @choices.size == @waiting.count())
        and (@stage is :no_loop or (@values.is_empty() and @choices.is_empty()))
        and (@stage is not :called(_) or @waiting != no_threads)
    } else {
      @waiting == no_threads and @stage is :no_loop
    }
}

// Whether the round can go on with this offer.
spec fn Meeting.accepts(self, offer: Offer<Value>) -> Bool {
  @breakdown is none and match offer {
    :barrier => @values.is_empty() and @choices.is_empty() and @stage is not :called(_)
    :share(_) => @values.size == @waiting.count() and @stage is :no_loop
    :split(_) => @choices.size == @waiting.count() and @stage is :no_loop
    :start_loop(own) => if @stage is :called(plan) {
      own.form == plan.form
        and own.count == plan.count
        and own.piece_size == plan.piece_size
        and own.is_size_picked == plan.is_size_picked
    } else {
      @stage is :no_loop and @waiting == no_threads
    }
    :quit => false
  }
}

spec fn Meeting.values_with(self, who: Attendee, offer: Offer<Value>) -> [(Size, Value)] {
  if offer is :share(value) { @values + [(who.rank, value)] } else { @values }
}

spec fn Meeting.choices_with(self, who: Attendee, offer: Offer<Value>) -> [(Size, Choice)] {
  :split(color) = offer else return @choices
  @choices + [(who.rank, Choice { color, thread: who.thread })]
}

spec fn Meeting.stage_with(self, offer: Offer<Value>) -> Stage<Value, Failure> {
  if offer is :start_loop(plan) { :called(plan) } else { @stage }
}

spec fn Meeting.outcomes_with(self, who: Attendee, outcome: Outcome?) -> [(Size, Outcome)] {
  if outcome is some(ended) { @outcomes + [(who.rank, ended)] } else { @outcomes }
}

spec fn Verdict.tells(self, shared: Loop<Value, Failure>) -> Bool {
  match self {
    :passed => shared.comes_to(:done)
    :shared(values) => shared.comes_to(:gathered(values.value))
    :piece_failed(failure) => shared.comes_to(:failed(failure.value))
    :split(_) | :broken(_) => false
  }
}

// Whether `items` has each of the ranked items at its rank, and nothing else.
spec fn is_in_rank_order<T: Exact>(items: [T], ranked: [(Size, T)]) -> Bool {
  items.size == ranked.size
    and (every entry in ranked { entry.0 < items.size and identical(items[entry.0], entry.1) })
    and every rank in 0..items.size {
      any entry in ranked { entry.0 == rank }
    }
}

spec fn count_choosing(color: Int, choices: [Choice]) -> Int {
  choices.count(choice => choice.color == color)
}

spec fn first_choosing(color: Int, choices: [Choice]) -> Int? {
  choices.find_where(choice => choice.color == color)
}
