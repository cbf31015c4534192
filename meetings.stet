// Where a team's members meet, at each barrier and when they leave. It's plain data, kept at the
// station of the team's rank 0. The member that completes or breaks a round is told whom to wake.
//
// A shared loop takes two rounds. The first starts it, and its members then take pieces until they
// get none. The second is a barrier, which ends it.

part meeting_terms

import ./loops { Count, Ended, Loop, Plan }
import ./scheduler { Ticket }
import ./thread_set { Thread, ThreadSet, no_threads }

// What the members need to know of their team. `home` is the thread of rank 0.
//
// A subteam has its parent's ticket, and is one split deeper. That and its home identify it, since
// its members have all left by the time that their parent can split again.
pub data Team { ticket: Ticket, splits: Size = 0, home: Thread, size: Size } where size >= 1

// The subteam that a member asked to join.
pub data Choice { color: Int, thread: Thread }

pub data Attendee { team: Team, rank: Size, thread: Thread }

// What a member brings to a round. All of a round's offers have to be of one kind, and a loop's
// have to have one plan. A member that has been canceled brings `quit`.
pub type Offer<Value: Owned> = barrier | share(Value) | split(Int) | start_loop(Plan) | quit

// Why a team can have no more rounds.
pub type Breakdown = member_left | mismatch

// How a round ended. Its lists are in order of rank, or at the end of a loop in order of piece.
pub type Verdict<Value: Owned, Failure: Owned> =
  | passed
  | shared(Frozen<List<Value>>)
  | split(Frozen<List<Choice>>)
  | piece_failed(Frozen<Failure>)
  | broken(Breakdown)

// The end of a round, and the other members that are waiting to hear of it.
pub data Release<Value: Owned, Failure: Owned> {
  verdict: Verdict<Value, Failure>,
  waiting: ThreadSet,
}

// A member that leaves strands those who are waiting for it. The last gets all the outcomes.
pub data Departure<Outcome: Owned> { stranded: ThreadSet, outcomes: List<Outcome>? }

// A loop is `called` while some members are waiting for the rest to call it.
type Stage<Value: Owned, Failure: Owned> = no_loop | called(Plan) | under_way(Loop<Value, Failure>)

// A meeting is opened by the first member that needs it. Once the last has left, it's kept for
// another team, so that its lists needn't grow again under the lock.
type Meeting<Value: Owned, Outcome: Owned, Failure: Owned> {
  team: Team,
  breakdown: Breakdown? = none,
  waiting: ThreadSet = no_threads,
  values: List<(Size, Value)> = [],
  choices: List<(Size, Choice)> = [],
  departed: Size = 0,
  outcomes: List<(Size, Outcome)> = [],
  stage: Stage<Value, Failure> = :no_loop,
}

// A thread leads at most one team at each level of nesting, so this list is short.
pub type Meetings<Value: Owned, Outcome: Owned, Failure: Owned> {
  held: List<Meeting<Value, Outcome, Failure>>,
}
  claim every meeting in @held { meeting.is_valid() }
  // A team has at most one meeting open.
  claim every at, meeting in @held {
    every other in 0..at {
      meeting.is_over() or not @held[other].is_open_for(meeting.team)
    }
  }

pub fn Meetings.new() -> Meetings<Value, Outcome, Failure> {
  claim every team: Team { result.of(team).is_new() }

  Meetings { held: [] }
}

// Joins the team's current round. Returns none if the member has to wait for the others.
pub fn Meetings.arrive(
  edit self,
  who: Attendee,
  take offer: Offer<Value>,
) -> Release<Value, Failure>? {
  spec was = (old self).of(who.team)
  spec is_last = was.waiting.count() + 1 >= who.team.size

  claim @has_changed_only(who.team, old self)

  // No thread counts twice, which is checked on every call.
  claim not was.waiting.has(who.thread)

  // Nobody passes until as many threads have come as the team has members, and then they all do.
  claim (result is none) == (was.accepts(old offer) and not is_last)
  claim if result is some(release) {
    release.waiting == was.waiting and (release.verdict is :broken(_)) == not was.accepts(old offer)
  }

  // A round gathers just the threads that come to it, and what they bring.
  claim if result is none {
    @of(who.team).breakdown is none
      and identical(@of(who.team).values, was.values_with(who, old offer))
      and @of(who.team).choices == was.choices_with(who, old offer)
      and identical(@of(who.team).stage, was.stage_with(old offer))
      and every thread: Thread {
        @of(who.team).waiting.has(thread) == (thread == who.thread or was.waiting.has(thread))
      }
  }

  // It hands out just what it gathered.
  claim if result is some(release) and was.stage is not :under_way(_) {
    match release.verdict {
      :passed => old offer is :barrier | :start_loop(_)
      :shared(values) =>
        old offer is :share(_) and is_in_rank_order(values.value, was.values_with(who, old offer))
      :split(choices) =>
        old offer is :split(_) and is_in_rank_order(choices.value, was.choices_with(who, old offer))
      :piece_failed(_) => false
      :broken(_) => true
    }
  }

  // The barrier that ends a loop hands out that loop's conclusion.
  claim if result is some(release) and was.stage is :under_way(shared) and old offer is :barrier {
    release.verdict.tells(shared)
  }

  claim if not was.accepts(old offer) { @of(who.team).breakdown is not none }

  // The next round starts from nothing, apart from a loop that the whole team has just called.
  claim if was.accepts(old offer) and is_last {
    if old offer is :start_loop(plan) {
      @of(who.team).has_just_started(plan)
    } else {
      @of(who.team).is_new()
    }
  }

  at = @position_of(who.team)
  edit meeting = @held[at]
  if meeting.breakdown is some(cause) { return meeting.break_up(cause) }

  if meeting.waiting.has(who.thread) { panic("a member came to one round twice") }
  arrived = meeting.waiting.count() + 1
  if not meeting.stage.allows(offer, is_first: arrived == 1) { return meeting.break_up(:mismatch) }
  match take offer {
    :quit => return meeting.break_up(:member_left)
    :barrier => {}
    :share(value) => meeting.values.push((who.rank, value))
    :split(color) => meeting.choices.push((who.rank, Choice { color, thread: who.thread }))
    :start_loop(plan) => meeting.stage = :called(plan)
  }

  if 0 < meeting.values.size < arrived or 0 < meeting.choices.size < arrived {
    return meeting.break_up(:mismatch)
  }

  if arrived < who.team.size {
    meeting.waiting.add(who.thread)
    return none
  }

  Release { verdict: meeting.take_verdict(), waiting: replace(edit meeting.waiting, no_threads) }
}

// Takes back the piece that a member has just run, if any, and returns the number of its next. A
// meeting that has broken up has no loop, and so no more pieces.
pub fn Meetings.next_piece(edit self, team: Team, take last: Ended<Value, Failure>?) -> Count? {
  spec was = (old self).of(team)

  claim @has_changed_only(team, old self)
  claim identical(@of(team), Meeting<Value, Outcome, Failure> { ..was, stage: @of(team).stage })
  claim if was.stage is :under_way(earlier) {
    @of(team).stage is :under_way(later) and later.follows(earlier, old last, result)
  } else {
    result is none and identical(@of(team), was)
  }

  at = @position_of(team)
  if edit @held[at].stage is :under_way(shared) { shared.next_piece(last) } else { none }
}

// Stops a member's wait, which breaks up the meeting. Returns the others that were waiting, or none
// if the round had already ended.
pub fn Meetings.give_up(edit self, who: Attendee) -> ThreadSet? {
  spec was = (old self).of(who.team)

  claim @has_changed_only(who.team, old self)
  claim (result is not none) == was.waiting.has(who.thread)
  claim if result is some(woken) {
    @of(who.team).breakdown is not none and every thread: Thread {
      woken.has(thread) == (thread != who.thread and was.waiting.has(thread))
    }
  } else {
    identical(@of(who.team), was)
  }

  at = @position_of(who.team)
  edit meeting = @held[at]
  if not meeting.waiting.has(who.thread) { return none }
  var others = meeting.break_up(:member_left).waiting
  others.remove(who.thread)
  others
}

// Records how a member ended. A subteam's members have no outcome.
pub fn Meetings.leave(edit self, who: Attendee, take outcome: Outcome?) -> Departure<Outcome> {
  spec was = (old self).of(who.team)

  claim @has_changed_only(who.team, old self)
  claim result.stranded == was.waiting
  claim (result.outcomes is not none) == (was.departed + 1 >= who.team.size)
  claim if result.outcomes is some(outcomes) {
    is_in_rank_order(outcomes, was.outcomes_with(who, old outcome)) and @of(who.team).is_new()
  } else {
    @of(who.team).breakdown is not none
      and @of(who.team).departed == was.departed + 1
      and identical(@of(who.team).outcomes, was.outcomes_with(who, old outcome))
  }

  at = @position_of(who.team)
  edit meeting = @held[at]
  stranded = meeting.break_up(:member_left).waiting
  if take outcome is some(ended) { meeting.outcomes.push((who.rank, ended)) }
  meeting.departed += 1
  if meeting.departed < who.team.size { return Departure { stranded, outcomes: none } }

  // A round that was broken leaves its offers behind.
  meeting.values.clear()
  meeting.choices.clear()
  Departure { stranded, outcomes: drain_in_rank_order(edit meeting.outcomes) }
}

// Returns a member's place among those that chose its color, who keep the order of their ranks.
pub fn Attendee.in_subteam(self, choices: [Choice]) -> Attendee {
  require @rank < choices.size
  spec color_chosen = choices[@rank].color

  // There are as many ranks as members, so since they're distinct, none is skipped.
  claim result.team.size == count_choosing(color_chosen, choices)
  claim result.rank < result.team.size
  claim result.rank == count_choosing(color_chosen, choices[..@rank])

  // The subteam doesn't meet where its parent does, and its home is its rank 0's thread.
  claim result.team.ticket == @team.ticket and result.team.splits == @team.splits + 1
  claim result.thread == @thread
  claim first_choosing(color_chosen, choices) is some(first)
    and result.team.home == choices[first].thread

  color = choices[@rank].color
  rank = choices[..@rank].count(choice => choice.color == color)
  size = choices.count(choice => choice.color == color)
  leader = choices.first_where(choice => choice.color == color) else panic("it chose that color")
  team = Team { ticket: @team.ticket, splits: @team.splits + 1, home: leader.thread, size }
  Attendee { team, rank, thread: @thread }
}

// Those that chose one color get the same subteam, whose ranks are in the same order as theirs.
pub proof fn subteam_ranks_are_distinct(low: Attendee, high: Attendee, choices: [Choice]) {
  require low.team == high.team and low.rank < high.rank < choices.size
  claim if choices[low.rank].color == choices[high.rank].color
      and low.in_subteam(choices) returns new_low
      and high.in_subteam(choices) returns new_high {
    new_low.team == new_high.team and new_low.rank < new_high.rank
  }
}

fn Meetings.position_of(edit self, team: Team) -> Size {
  // A meeting that's used again is just like a new one.
  claim result < @held.size and identical(@held[result], (old self).of(team))
  claim every other: Team { identical(@of(other), (old self).of(other)) }

  if @held.find_where(meeting => meeting.team == team and not meeting.is_over()) is some(at) {
    return at
  }

  at = @held.find_where(Meeting.is_over) else {
    @held.push(Meeting { team })
    return @held.size - 1
  }

  edit meeting = @held[at]
  (meeting.team, meeting.breakdown, meeting.departed) = (team, none, 0)
  at
}

fn Meeting.is_over(self) -> Bool { @departed == @team.size }

// Whether an offer agrees with the others about a loop. Any member may quit.
fn Stage.allows(self, offer: Offer<Value>, is_first: Bool) -> Bool {
  offer is :quit or match self {
    :no_loop => is_first or offer is not :start_loop(_)
    :called(plan) => offer is :start_loop(own) and own == plan
    :under_way(_) => offer is :barrier
  }
}

fn Meeting.take_verdict(edit self) -> Verdict<Value, Failure> {
  if not @values.is_empty() { return :shared(Frozen.of(drain_in_rank_order(edit @values))) }

  if not @choices.is_empty() { return :split(Frozen.of(drain_in_rank_order(edit @choices))) }

  match replace(edit @stage, :no_loop) {
    :no_loop => :passed
    :called(plan) => {
      @stage = :under_way(Loop.new(plan))
      :passed
    }
    :under_way(shared) => verdict_on(shared)
  }
}

// How a loop has ended, once none of its members has a piece or can take one.
pub fn verdict_on<Value: Owned, Failure: Owned>(
  take shared: Loop<Value, Failure>,
) -> Verdict<Value, Failure> {
  claim result.tells(old shared)

  match shared.conclude() {
    :done => :passed
    :gathered(values) => :shared(Frozen.of(values))
    :failed(failure) => :piece_failed(Frozen.of(failure))
  }
}

// Ends this round and all later ones. The first cause is the one that's reported.
fn Meeting.break_up(edit self, cause: Breakdown) -> Release<Value, Failure> {
  first_cause = @breakdown else cause
  @breakdown = first_cause

  // Every member that leaves comes here, and a needless write would cost it a cache line.
  if @stage is not :no_loop { @stage = :no_loop }
  Release { verdict: :broken(first_cause), waiting: replace(edit @waiting, no_threads) }
}

// The ranks are consecutive, so each swap puts one item in its place, which is counted from the
// end.
fn drain_in_rank_order<T: Owned>(edit ranked: List<(Size, T)>) -> List<T> {
  claim ranked.is_empty() and is_in_rank_order(result, old ranked)

  last = ranked.size - 1
  for at in 0..ranked.size {
    invariant is_permutation(ranked, old ranked)
    invariant every done in 0..at { ranked[done].0 == last - done }

    while last - ranked[at].0 != at {
      invariant is_permutation(ranked, old ranked)
      invariant every done in 0..at { ranked[done].0 == last - done }

      ranked.swap(at, last - ranked[at].0)
    }
  }

  var items = List<T>()
  items.reserve(ranked.size)
  spec placed = ranked
  while ranked.pop() is some((_, item)) {
    invariant items.size + ranked.size == placed.size and identical(ranked, placed[..ranked.size])
    invariant every rank in 0..items.size { identical(items[rank], placed[last - rank].1) }

    items.push(item)
  }

  prove every rank in 0..items.size { placed[last - rank].0 == rank }
  prove is_in_rank_order(items, placed)
  items
}
