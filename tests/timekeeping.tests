// A team is due when its length has passed since it started, whenever and however that was.

import ./plans { Plan, play }

test "a short job jumps in a program that has been idle for a while" {
  expect play(4, [
    Plan { at: 1000s, size: 2, length: 100s, work: 100s },
    Plan { at: 1001s, size: 4 },
    Plan { at: 1002s, size: 2, length: 10s, work: 10s },
  ]) == [(1000, 2), (1100, 4), (1002, 2)]
}

type Way = at_once | when_a_team_ends | when_another_gives_up | nested | after_nested_gives_up

// Returns teams of which the last has two members, starts at 10 s, and is due at 110 s. By then it
// or its parent is the only one left, in a pool of 4.
fn starting(way: Way) -> List<Plan> {
  timed = Plan { at: 2s, size: 2, length: 100s, work: 100s }
  pair = Plan { size: 2, work: 11s }
  match way {
    :at_once => [Plan { ..timed, at: 10s }]
    :when_a_team_ends => [Plan { size: 4, work: 10s }, timed]
    :when_another_gives_up => [pair, Plan { at: 1s, size: 4, patience: 9s }, timed]
    :nested => [Plan { size: 1, nested: [Plan { ..timed, at: 10s }] }]
    :after_nested_gives_up => [
      Plan { size: 1, work: 11s },
      Plan { size: 1, nested: [Plan { at: 1s, size: 4, patience: 9s }], work: 1s },
      timed,
    ]
  }
}

// The job is judged as it arrives, or else when a team ends and leaves room for it.
test "a job jumps just if it ends by the time that a team is due" {
  (idle_for, way) = (each(0, 1000), each(Way.all))
  (asked_at, judged_at) = each((20, 20), (15, 30))
  is_short = each(true, false)
  var plans = starting(way) + [Plan { at: 12s, size: 4 }]
  if judged_at > asked_at {
    plans.push(Plan { at: 13s, size: 2, length: 17s, work: 17s })
  }

  length = 1s * (110 - judged_at + Int(not is_short))
  plans.push(Plan { at: 1s * asked_at, size: 2, length })

  starts = play(4, plans.map(plan => Plan { ..plan, at: plan.at + 1s * idle_for }))
  expect starts.last() == (idle_for + if is_short { judged_at } else { 110 }, 2)
}
