// Compares one set of meetings, which serves team after team, with a plain model of a single team.

import random

type Model { offers: List<Offer<Int>?>, outcomes: List<Int?>, breakdown: Breakdown? = none }

// Ends the round, and returns those that were waiting. A member's thread is its rank.
fn Model.end_round(edit self) -> ThreadSet {
  var waiting = no_threads
  for rank, edit offer in @offers {
    if offer.take() is not none { waiting.add(rank) }
  }

  waiting
}

fn kind_of(offer: Offer<Int>) -> Int {
  match offer {
    :barrier => 0
    :share(_) => 1
    :split(_) => 2
    :quit => 3
  }
}

fn Model.arrive(edit self, rank: Int, offer: Offer<Int>) -> Release<Int>? {
  if @breakdown is none and offer is :quit { @breakdown = :member_left }
  if @breakdown is none
      and @offers.any(other => other is some(made) and kind_of(made) != kind_of(offer)) {
    @breakdown = :mismatch
  }

  if copy @breakdown is some(cause) {
    return Release { verdict: :broken(cause), waiting: @end_round() }
  }

  if @offers.count(other => other is none) > 1 {
    @offers[rank] = offer
    return none
  }

  numbers = @offers.map(other => if (other else offer) is :share(n) | :split(n) { n } else { 0 })
  verdict: Verdict<Int> = match offer {
    :share(_) => :shared(Frozen.of(numbers))
    :split(_) => :split(Frozen.of(List.filled_by(numbers.size, at => Choice {
      color: numbers[at],
      thread: at,
    })))
    else => :passed
  }

  Release { verdict, waiting: @end_round() }
}

fn Model.leave(edit self, rank: Int, outcome: Int) -> Departure<Int> {
  if @breakdown is none { @breakdown = :member_left }
  @outcomes[rank] = outcome
  known = @outcomes.filter_map(ended => ended)
  Departure {
    stranded: @end_round(),
    outcomes: if known.size == @outcomes.size { known } else { none },
  }
}

fn compare(edit meetings: Meetings<Int, Int>, team: Team, edit rng: random.Rng) {
  var model = Model { offers: List.filled(team.size, none), outcomes: List.filled(team.size, none) }
  var kind = rng.below(3)
  while model.outcomes.has(none) {
    rank = rng.below(team.size)
    if model.offers[rank] is not none or model.outcomes[rank] is not none { continue }
    who = Attendee { team, rank, thread: rank }
    number = rng.below(1000)
    if rng.below(15) == 0 {
      expect meetings.leave(who, number) == model.leave(rank, number)
      continue
    }

    offers: [Offer<Int>; 4] = [:barrier, :share(number), :split(number), :quit]
    offer = offers[if rng.below(15) == 0 { rng.below(4) } else { kind }]
    release = meetings.arrive(who, offer)
    expect release == model.arrive(rank, offer)
    if release is not none { kind = rng.below(3) }
  }
}

test "a meeting that's used again keeps nothing of its last team" (seed: u32) {
  var rng = random.new(seed), meetings = Meetings<Int, Int>.new()
  for _ in 0..10 {
    // One subteam can have the same name as the last.
    team = Team { ticket: rng.below(2), home: 0, size: 1 + rng.below(5) }
    compare(edit meetings, team, edit rng)
  }

  expect meetings.held.size == 1
}
