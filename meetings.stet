// Where a team's members meet, at each barrier and when they leave. It's plain data, kept at the
// station of the team's rank 0. The member that completes or breaks a round is told whom to wake.

import ./scheduler { Ticket }
import ./thread_set { Thread, ThreadSet, no_threads }

// What the members need to know of their team. `home` is the thread of rank 0.
//
// A subteam has its parent's ticket, and is one split deeper. That and its home identify it, since
// its members have all left by the time that their parent can split again.
pub data Team { ticket: Ticket, splits: Size = 0, home: Thread, size: Size }

// The subteam that a member asked to join.
pub data Choice { color: Int, thread: Thread }

pub data Attendee { team: Team, rank: Size, thread: Thread }

// What a member brings to a round. All of a round's offers have to be of one kind. A member that
// has been canceled brings `quit`.
pub type Offer<Value: Owned> = barrier | share(Value) | split(Int) | quit

// Why a team can have no more rounds.
pub type Breakdown = member_left | mismatch

// How a round ended. Its lists are in order of rank.
pub type Verdict<Value: Owned> =
  | passed
  | shared(Frozen<List<Value>>)
  | split(Frozen<List<Choice>>)
  | broken(Breakdown)

// The end of a round, and the other members that are waiting to hear of it.
pub data Release<Value: Owned> { verdict: Verdict<Value>, waiting: ThreadSet }

// A member that leaves strands those who are waiting for it. The last gets all the outcomes.
pub data Departure<Outcome: Owned> { stranded: ThreadSet, outcomes: List<Outcome>? }

// A meeting is opened by the first member that needs it. Once the last has left, it's kept for
// another team, so that its lists needn't grow again under the lock.
type Meeting<Value: Owned, Outcome: Owned> {
  team: Team,
  breakdown: Breakdown? = none,
  waiting: ThreadSet = no_threads,
  values: List<(Size, Value)> = [],
  choices: List<(Size, Choice)> = [],
  departed: Size = 0,
  outcomes: List<(Size, Outcome)> = [],
}

// A thread leads at most one team at each level of nesting, so this list is short.
pub type Meetings<Value: Owned, Outcome: Owned> { held: List<Meeting<Value, Outcome>> }

pub fn Meetings.new() -> Meetings<Value, Outcome> { Meetings { held: [] } }

// Joins the team's current round. Returns none if the member has to wait for the others.
pub fn Meetings.arrive(edit self, who: Attendee, take offer: Offer<Value>) -> Release<Value>? {
  at = @position_of(who.team)
  edit meeting = @held[at]
  if meeting.breakdown is some(cause) { return meeting.break_up(cause) }

  arrived = meeting.waiting.count() + 1
  match take offer {
    :quit => return meeting.break_up(:member_left)
    :barrier => {}
    :share(value) => meeting.values.push((who.rank, value))
    :split(color) => meeting.choices.push((who.rank, Choice { color, thread: who.thread }))
  }

  if 0 < meeting.values.size < arrived or 0 < meeting.choices.size < arrived {
    return meeting.break_up(:mismatch)
  }

  if arrived < who.team.size {
    meeting.waiting.add(who.thread)
    return none
  }

  Release { verdict: meeting.take_verdict(), waiting: replace(edit meeting.waiting, no_threads) }
}

// Stops a member's wait, which breaks up the meeting. Returns the others that were waiting, or none
// if the round had already ended.
pub fn Meetings.give_up(edit self, who: Attendee) -> ThreadSet? {
  at = @position_of(who.team)
  edit meeting = @held[at]
  if not meeting.waiting.has(who.thread) { return none }
  var others = meeting.break_up(:member_left).waiting
  others.remove(who.thread)
  others
}

// Records how a member ended. A subteam's members have no outcome.
pub fn Meetings.leave(edit self, who: Attendee, take outcome: Outcome?) -> Departure<Outcome> {
  at = @position_of(who.team)
  edit meeting = @held[at]
  stranded = meeting.break_up(:member_left).waiting
  if take outcome is some(ended) { meeting.outcomes.push((who.rank, ended)) }
  meeting.departed += 1
  if meeting.departed < who.team.size { return Departure { stranded, outcomes: none } }

  // A round that was broken leaves its offers behind.
  meeting.values.clear()
  meeting.choices.clear()
  Departure { stranded, outcomes: drain_in_rank_order(edit meeting.outcomes) }
}

// Returns a member's place among those that chose its color, who keep the order of their ranks.
pub fn Attendee.in_subteam(self, choices: [Choice]) -> Attendee {
  require @rank < choices.size
  spec color_chosen = choices[@rank].color

  // There are as many ranks as members, so since they're distinct, none is skipped.
  claim result.team.size == count_choosing(color_chosen, choices)
  claim result.rank < result.team.size
  claim result.rank == count_choosing(color_chosen, choices[..@rank])

  // The subteam doesn't meet where its parent does, and its home is its rank 0's thread.
  claim result.team.ticket == @team.ticket and result.team.splits == @team.splits + 1
  claim result.thread == @thread
  claim first_choosing(color_chosen, choices) is some(first)
    and result.team.home == choices[first].thread

  color = choices[@rank].color
  rank = choices[..@rank].count(choice => choice.color == color)
  size = choices.count(choice => choice.color == color)
  leader = choices.first_where(choice => choice.color == color) else panic("it chose that color")
  team = Team { ticket: @team.ticket, splits: @team.splits + 1, home: leader.thread, size }
  Attendee { team, rank, thread: @thread }
}

// Those that chose one color get the same subteam, whose ranks are in the same order as theirs.
pub proof fn subteam_ranks_are_distinct(low: Attendee, high: Attendee, choices: [Choice]) {
  require low.team == high.team and low.rank < high.rank < choices.size
  claim if choices[low.rank].color == choices[high.rank].color
      and low.in_subteam(choices) returns new_low
      and high.in_subteam(choices) returns new_high {
    new_low.team == new_high.team and new_low.rank < new_high.rank
  }
}

fn Meetings.position_of(edit self, team: Team) -> Size {
  if @held.find_where(meeting => meeting.team == team and not meeting.is_over()) is some(at) {
    return at
  }

  at = @held.find_where(Meeting.is_over) else {
    @held.push(Meeting { team })
    return @held.size - 1
  }

  edit meeting = @held[at]
  (meeting.team, meeting.breakdown, meeting.departed) = (team, none, 0)
  at
}

fn Meeting.is_over(self) -> Bool { @departed == @team.size }

fn Meeting.take_verdict(edit self) -> Verdict<Value> {
  if not @values.is_empty() { return :shared(Frozen.of(drain_in_rank_order(edit @values))) }

  if not @choices.is_empty() { return :split(Frozen.of(drain_in_rank_order(edit @choices))) }

  :passed
}

// Ends this round and all later ones. The first cause is the one that's reported.
fn Meeting.break_up(edit self, cause: Breakdown) -> Release<Value> {
  first_cause = @breakdown else cause
  @breakdown = first_cause
  Release { verdict: :broken(first_cause), waiting: replace(edit @waiting, no_threads) }
}

// The ranks are consecutive, so each swap puts one item in its place, which is counted from the
// end.
fn drain_in_rank_order<T: Owned>(edit ranked: List<(Size, T)>) -> List<T> {
  last = ranked.size - 1
  for at in 0..ranked.size {
    while last - ranked[at].0 != at { ranked.swap(at, last - ranked[at].0) }
  }

  var items = List<T>()
  items.reserve(ranked.size)
  while ranked.pop() is some((_, item)) { items.push(item) }
  items
}

spec fn count_choosing(color: Int, choices: [Choice]) -> Int {
  choices.count(choice => choice.color == color)
}

spec fn first_choosing(color: Int, choices: [Choice]) -> Int? {
  choices.find_where(choice => choice.color == color)
}
