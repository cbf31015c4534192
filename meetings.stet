// Where a team's members meet. It's plain data, kept at the station of the team's rank 0.

import ./scheduler { Ticket }
import ./thread_set { Thread }

// What the members need to know of their team. `home` is the thread of rank 0.
pub data Team { ticket: Ticket, home: Thread, size: Size }

// A meeting is opened by the first member that needs it, and closed by the last to leave.
type Meeting<Outcome: Owned> {
  team: Team,
  departed: Size = 0,
  outcomes: List<(Size, Outcome)> = [],
}

// A thread leads at most one team at each level of nesting, so this list is short.
pub type Meetings<Outcome: Owned> { open: List<Meeting<Outcome>> }

pub fn Meetings.new() -> Meetings<Outcome> { Meetings { open: [] } }

// Records how a member ended. The last to leave gets all the outcomes, in order of rank.
pub fn Meetings.leave(edit self, team: Team, rank: Size, take outcome: Outcome) -> List<Outcome>? {
  at = @position_of(team)
  edit meeting = @open[at]
  meeting.outcomes.push((rank, outcome))
  meeting.departed += 1
  if meeting.departed < team.size { return none }
  in_rank_order(@open.swap_remove(at).outcomes)
}

fn Meetings.position_of(edit self, team: Team) -> Size {
  @open.find_where(meeting => meeting.team == team) else {
    @open.push(Meeting { team })
    @open.size - 1
  }
}

// The ranks are consecutive, so each swap puts one item in its place.
fn in_rank_order<T: Owned>(take ranked: List<(Size, T)>) -> List<T> {
  for at in 0..ranked.size {
    while ranked[at].0 != at { ranked.swap(at, ranked[at].0) }
  }

  var items = List<T>()
  items.reserve(ranked.size)
  for (_, item) in take ranked { items.push(item) }
  items
}
