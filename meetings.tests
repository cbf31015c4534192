// Compares one set of meetings, which serves team after team, with a plain model of a single team.

import random
import ./loops { Ending, Form }

// `pieces` is how the pieces that have been taken ended, in a loop that has `plan`. `holding` is
// the one that each member is running.
type Model {
  offers: List<Offer<Int>?>,
  outcomes: List<Int?>,
  holding: List<Count?>,
  breakdown: Breakdown? = none,
  plan: Plan? = none,
  pieces: List<Ending<Int, Int>?> = [],
}

// Ends the round, and returns those that were waiting. A member's thread is its rank.
fn Model.end_round(edit self) -> ThreadSet {
  var waiting = no_threads
  for rank, edit offer in @offers {
    if offer.take() is not none { waiting.add(rank) }
  }

  waiting
}

fn kind_of(offer: Offer<Int>) -> Text {
  match offer {
    :barrier => "barrier"
    :share(_) => "share"
    :split(_) => "split"
    :start_loop(plan) => "{plan}"
    :quit => "quit"
  }
}

fn Model.arrive(edit self, rank: Int, offer: Offer<Int>) -> Release<Int, Int>? {
  if @breakdown is none and offer is :quit { @breakdown = :member_left }
  if @breakdown is none
      and @offers.any(other => other is some(made) and kind_of(made) != kind_of(offer)) {
    @breakdown = :mismatch
  }

  if copy @breakdown is some(cause) {
    return Release { verdict: :broken(cause), waiting: @end_round() }
  }

  if @offers.count(other => other is none) > 1 {
    @offers[rank] = offer
    return none
  }

  numbers = @offers.map(other => if (other else offer) is :share(n) | :split(n) { n } else { 0 })
  verdict: Verdict<Int, Int> = match offer {
    :share(_) => :shared(Frozen.of(numbers))
    :split(_) => :split(Frozen.of(List.filled_by(numbers.size, at => Choice {
      color: numbers[at],
      thread: at,
    })))
    :start_loop(plan) => {
      (@plan, @pieces) = (plan, [])
      :passed
    }
    else => @end_loop()
  }

  Release { verdict, waiting: @end_round() }
}

fn Model.end_loop(edit self) -> Verdict<Int, Int> {
  plan = @plan.take() else return :passed
  var values = List<Int>()
  for ending in @pieces {
    if ending is some(:failed(failure)) { return :piece_failed(Frozen.of(failure)) }
    if ending is some(:returned(value)) { values.push(value) }
  }

  if plan.form is :plain { :passed } else { :shared(Frozen.of(values)) }
}

fn Model.next_piece(edit self, last: Ended<Int, Int>?) -> Count? {
  if last is some(ended) { @pieces[ended.number] = ended.ending }
  plan = try @plan
  if @breakdown is not none
      or @pieces.any(ending => ending is some(:failed(_)))
      or @pieces.size * plan.piece_size >= plan.count {
    return none
  }

  @pieces.push(none)
  @pieces.size - 1
}

fn Model.leave(edit self, rank: Int, outcome: Int) -> Departure<Int> {
  if @breakdown is none { @breakdown = :member_left }
  @outcomes[rank] = outcome
  known = @outcomes.filter_map(ended => ended)
  Departure {
    stranded: @end_round(),
    outcomes: if known.size == @outcomes.size { known } else { none },
  }
}

fn random_plan(edit rng: random.Rng) -> Plan {
  sizes: [loops.PieceSize?; 3] = [none, 1, 2]
  Plan.new(Form.all[rng.below(3)], rng.below(6), sizes[rng.below(3)])
}

fn random_ending(edit rng: random.Rng, form: Form) -> Ending<Int, Int> {
  number = rng.below(1000)
  if rng.below(5) == 0 {
    :failed(number)
  } else if form is :plain {
    :done
  } else {
    :returned(number)
  }
}

fn compare(edit meetings: Meetings<Int, Int, Int>, team: Team, edit rng: random.Rng) {
  var model = Model {
    offers: List.filled(team.size, none),
    outcomes: List.filled(team.size, none),
    holding: List.filled(team.size, none),
  }

  var kind = rng.below(4), plan = random_plan(edit rng)
  while model.outcomes.has(none) {
    rank = rng.below(team.size)
    if model.offers[rank] is not none or model.outcomes[rank] is not none { continue }
    who = Attendee { team, rank, thread: rank }
    number = rng.below(1000)
    if rng.below(15) == 0 {
      expect meetings.leave(who, number) == model.leave(rank, number)
      continue
    }

    offers: [Offer<Int>; 6] = [
      :barrier,
      :share(number),
      :split(number),
      :start_loop(plan),
      :start_loop(random_plan(edit rng)),
      :quit,
    ]
    var offer = offers[if rng.below(15) == 0 { rng.below(6) } else { kind }]

    // A member in a loop takes pieces until it gets none or quits.
    if copy model.plan is some(running) and offer is not :quit {
      last = model.holding[rank].map(held => Ended {
        number: held,
        ending: random_ending(edit rng, running.form),
      })

      model.holding[rank] = model.next_piece(last)
      expect meetings.next_piece(team, last) == model.holding[rank]
      if model.holding[rank] is not none { continue }
      offer = :barrier
    }

    release = meetings.arrive(who, offer)
    expect release == model.arrive(rank, offer)
    if release is not none { (kind, plan) = (rng.below(4), random_plan(edit rng)) }
  }
}

test "a meeting that's used again keeps nothing of its last team" (seed: u32) {
  var rng = random.new(seed), meetings = Meetings<Int, Int, Int>.new()
  for _ in 0..10 {
    // One subteam can have the same name as the last.
    team = Team { ticket: rng.below(2), home: 0, size: 1 + rng.below(5) }
    compare(edit meetings, team, edit rng)
  }

  expect meetings.held.size == 1
}
