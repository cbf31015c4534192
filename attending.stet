// A member's side of its team's meeting, whose other side is in meetings.stet.
//
// A team of one has nobody to wait for, so it opens no meeting and takes no lock. Each way to
// attend begins with a shortcut for it, since the common path would slow it. No other file
// treats it differently.

part of teams

fn Member.attendee(self) -> Attendee {
  Attendee { team: @team, rank: @rank, thread: @mailbox.thread }
}

// Takes part in a barrier or a share. Without `inline`, a team of one's barrier does a third more
// work.
inline fn Member.attend(edit self, take offer: Offer<J.Value>) -> Verdict<J.Value, Failure<J>>
    fails Error {
  if @size == 1 {
    @meet_alone()
    return if take offer is :share(value) { :shared(Frozen.of([value])) } else { :passed }
  }

  @meet(offer)
}

// Runs `body` in the subteam of those that chose `color`, and then leaves that.
fn Member.attend_split<J: Job, R: Owned, E>(
  edit self,
  color: Int,
  body: fn(edit Member<J>) -> R fails E,
) -> R fails Error | E {
  if @size == 1 {
    @meet_alone()
    return @as_member_of(@team, 0, body)
  }

  :split(choices) = @meet(:split(color)) else panic("a round's offers are of one kind")
  place = @attendee().in_subteam(choices.value)
  value = @as_member_of(place.team, place.rank, body) catch e {
    _ = leave<J>(place, none)
    fail e
  }

  _ = leave<J>(place, none)
  value
}

// Runs this member's pieces of a loop, between the round that starts it and the one that ends it.
fn Member.attend_loop(
  edit self,
  plan: Plan,
  body: fn(edit Piece<J>) -> Ending<J.Value, Failure<J>> fails Error | Failed<J.Problem>,
) -> Verdict<J.Value, Failure<J>> fails Error {
  if @size == 1 {
    @meet_alone()
    var own = Loop<J.Value, Failure<J>>.new(plan)
    @run_pieces(plan, body, (take last) => own.next_piece(last))
    @meet_alone()
    return meetings.verdict_on(own)
  }

  team = copy @team
  _ = @meet(:start_loop(plan))
  @run_pieces(plan, body, (take last) => Pool<J>.next_piece(room_of(team.home), team, last))
  @meet(:barrier)
}

// Leaves the team. Returns all the members' outcomes if this was the last of them.
fn leave<J: Job>(who: Attendee, take outcome: Outcome<J>?) -> List<Outcome<J>>? {
  if who.team.size == 1 { return [try outcome] }
  departure = Pool<J>.leave(room_of(who.team.home), who, outcome)
  announce<J>(:broken(:member_left), departure.stranded)
  departure.outcomes
}

// A round of a team of one, which fails just as a larger team's would.
fn Member.meet_alone(edit self) fails Error {
  if not tasks.may_wait() {
    @has_given_up = true
    fail Error.canceled
  }

  if @has_given_up { fail Error.member_left }
}

// A round of a larger team. The last to arrive wakes the others.
fn Member.meet(edit self, take offer: Offer<J.Value>) -> Verdict<J.Value, Failure<J>> fails Error {
  // Members in step may never have to sleep, so a wait alone wouldn't tell them of a cancel.
  is_canceled = not tasks.may_wait()
  var brought: Offer<J.Value> = if is_canceled { :quit } else { offer }
  who = @attendee()
  arrival = answer_or_wait<J, Release<J.Value, Failure<J>>>(
    edit @mailbox,
    () => Pool<J>.arrive(room_of(who.team.home), who, replace(edit brought, :quit)),
  )
  verdict = match take arrival {
    some(release) => {
      announce<J>(release.verdict, release.waiting)
      release.verdict
    }
    none => @await_verdict()
  }

  if is_canceled { fail Error.canceled }
  if verdict is :broken(cause) {
    fail match cause {
      :member_left => Error.member_left
      :mismatch => Error.mismatch
    }
  }

  verdict
}

fn Member.await_verdict(edit self) -> Verdict<J.Value, Failure<J>> fails Error {
  letter = receive_unless_canceled<J>(edit @mailbox) else {
    if Pool<J>.give_up(room_of(@team.home), @attendee()) is some(others) {
      announce<J>(:broken(:member_left), others)
      fail Error.canceled
    }

    receive<J>(edit @mailbox)
  }

  :verdict(verdict) = take letter else panic("a member at a barrier gets only its verdict")
  verdict
}

fn announce<J: Job>(verdict: Verdict<J.Value, Failure<J>>, waiting: ThreadSet) {
  claim before Pool<J>.post(station, _) { is_mailbox_in(waiting, station) }
  claim every thread: Thread {
    if waiting.has(thread) { Pool<J>.post(mailbox_of(thread), _) called }
  }

  var rest = copy waiting
  while rest.pop_lowest() is some(thread) {
    invariant every other: Thread {
      if rest.has(other) {
        waiting.has(other)
      } else {
        not waiting.has(other) or Pool<J>.post(mailbox_of(other), _) called
      }
    }

    Pool<J>.post(mailbox_of(thread), :verdict(copy verdict))
  }
}
