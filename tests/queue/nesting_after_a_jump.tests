// What a job that has jumped the queue may wait for, when it asks for nested teams.

import random
import teams
import ../timetable { Plan, honest, play_outside }

// Each member asks for the `inner` team at its time, and then works for 2 s even if that's refused.
// The length allows for a wait of 1 s, and for the inner teams to take turns.
fn nesting(at: Duration, size: Size, inner: Plan) -> Plan {
  nested = List.filled(size, Plan { ..inner, is_optional: true })
  Plan { at, size, length: 3s + inner.work * size, nested, work: 2s }
}

test "a job that has jumped the queue can't wait for another team's threads" {
  jumper = nesting(2s, 1, honest(1s, 3, 5s))
  expect play_outside(4, [honest(0s, 2, 20s), honest(1s, 4, 1s), jumper])
    == [(0, none), (20, none), (2, :would_delay)]
}

test "a job that has jumped can't wait behind the team that it passed, once it's overdue" {
  (before, refusal) = each<(Duration, teams.Error?)>((1s, none), (9s, :would_delay))
  jumper = nesting(2s, 1, Plan { at: before, size: 2, work: 5s })
  expect play_outside(6, [honest(0s, 3, 20s), honest(0s, 1, 50s), honest(1s, 5, 1s), jumper])
    == [(0, none), (0, none), (20, none), (2, refusal)]
}

test "the nested teams of a job that has jumped can take turns" {
  jumper = nesting(2s, 2, honest(1s, 2, 5s))
  expect play_outside(5, [honest(0s, 2, 20s), honest(1s, 5, 1s), jumper])
    == [(0, none), (20, none), (2, none)]
}

test "a job that has jumped can wait like any other once the team that it passed has started" {
  early = Plan { size: 2, length: 20s, work: 2500ms }
  jumper = nesting(2s, 1, honest(1s, 3, 5s))
  expect play_outside(4, [early, honest(1s, 3, 9s), jumper]) == [(0, none), (2, none), (2, none)]
}

test "a job that didn't jump can wait, whatever length it declared" {
  first = nesting(0s, 1, honest(1s, 3, 5s))
  expect play_outside(4, [honest(0s, 2, 20s), first, honest(500ms, 4, 1s)])
    == [(0, none), (0, none), (27, none)]
}

test "later jobs that keep to their lengths never change when the oldest starts" (seed: u32) {
  var rng = random.new(seed)
  var plans: List<Plan> = [
    honest(0s, 1, 1s * (10 + rng.below(30))),
    honest(0s, 2, 1s * (10 + rng.below(30))),
    honest(1s, 5 + rng.below(3), 1s),
  ]

  undisturbed = play_outside(7, plans)[2]
  for _ in 0..6 {
    var inner = honest(1s, 1 + rng.below(5), 1s * rng.below(6))
    if rng.below(3) == 0 { inner.length = none }
    plans.push(nesting(1s * (2 + rng.below(15)), 1 + rng.below(2), inner))
  }

  expect play_outside(7, plans)[2] == undisturbed
}
