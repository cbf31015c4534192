// A team is due when its length has passed since it started, whenever and however that was. It's
// never due after its ancestors.

import teams
import ../timetable { Plan, honest, play, play_outside }

test "a short job jumps in a program that has been idle for a while" {
  expect play(4, [
    Plan { at: 1000s, size: 2, length: 100s, work: 100s },
    Plan { at: 1001s, size: 4 },
    Plan { at: 1002s, size: 2, length: 10s, work: 10s },
  ]) == [(1000, 2), (1100, 4), (1002, 2)]
}

type Way = at_once | when_a_team_ends | when_another_gives_up | nested | after_nested_gives_up

// Returns teams of which the last has two members, starts at 10 s, and is due at 110 s. By then it
// or its parent is the only one left, in a pool of 4.
fn starting(way: Way) -> List<Plan> {
  timed = Plan { at: 2s, size: 2, length: 100s, work: 100s }
  pair = Plan { size: 2, work: 11s }
  match way {
    :at_once => [Plan { ..timed, at: 10s }]
    :when_a_team_ends => [Plan { size: 4, work: 10s }, timed]
    :when_another_gives_up => [pair, Plan { at: 1s, size: 4, patience: 9s }, timed]
    :nested => [Plan { size: 1, nested: [Plan { ..timed, at: 10s }] }]
    :after_nested_gives_up => [
      Plan { size: 1, work: 11s },
      Plan { size: 1, nested: [Plan { at: 1s, size: 4, patience: 9s }], work: 1s },
      timed,
    ]
  }
}

// The job is judged as it arrives, or else when a team ends and leaves room for it.
test "a job jumps just if it ends by the time that a team is due" {
  (idle_for, way) = (each(0, 1000), each(Way.all))
  (asked_at, judged_at) = each((20, 20), (15, 30))
  is_short = each(true, false)
  var plans = starting(way) + [Plan { at: 12s, size: 4 }]
  if judged_at > asked_at {
    plans.push(Plan { at: 13s, size: 2, length: 17s, work: 17s })
  }

  length = 1s * (110 - judged_at + Int(not is_short))
  plans.push(Plan { at: 1s * asked_at, size: 2, length })

  starts = play(4, plans.map(plan => Plan { ..plan, at: plan.at + 1s * idle_for }))
  expect starts.last() == (idle_for + if is_short { judged_at } else { 110 }, 2)
}

test "a team that rank 1 nests isn't due after its parent" {
  inner = Plan { size: 1, length: 1h, work: 20s }
  expect play(4, [
    Plan { size: 2, length: 20s, nested: [inner], first_nester: 1 },
    Plan { at: 1s, size: 4 },
    Plan { at: 2s, size: 1, length: 50m, work: 50m },
  ]) == [(0, 2), (0, 1), (20, 4), (20, 1)]
}

// Returns a team of three that's due at 20 s, with `inner` one or two levels down. Any of its
// members may lead to that, from the whole team or a subteam, and so may any of the next team's.
fn each_family(inner: Plan) -> Plan {
  var child = inner
  if each(true, false) {
    (size, first_nester) = each((1, 0), (2, 0), (2, 1))
    length = each<Duration?>(none, 1h)
    child = Plan { size, length, nested: [inner], first_nester, is_split: each(false, true) }
  }

  Plan {
    size: 3,
    length: 20s,
    nested: [child],
    first_nester: each(0..3),
    is_split: each(false, true),
  }
}

test "no team is due after its ancestors or before them, whichever member asks for it" {
  family = each_family(Plan { size: each(1, 2), length: 1h, work: 20s })
  (length, start) = each((18s, 2), (19s, 20))
  expect play(6, [family, Plan { at: 1s, size: 6 }, Plan { at: 2s, size: 1, length }]).last()
    == (start, 1)
}

// The oldest could use the family's threads or the other team's, and has to wait for one of them.
test "a request inherits just its ancestors' time, whichever member makes it" {
  family = each_family(Plan { at: 2s, size: 2 })
  held = 3 + Int(family.nested[0].size == 2 and not family.nested[0].nested.is_empty())
  (other_length, start) = each((20s, 2), (19s, 19))
  other = Plan { size: 4, length: other_length, work: other_length }
  starts = play(held + 5, [Plan { at: 1s, size: 4 }, other, family])
  expect starts.last() == (start, 2)
}

test "a nested team of one lets others jump by the length that it declares" {
  (length, start) = each<(teams.Length?, Int)>((20s, 2), (none, 21))
  first = Plan { size: 2, nested: List.filled(2, Plan { size: 1, length, work: 20s }) }
  expect play_outside(4, [first, honest(1s, 4, 1s), honest(2s, 1, 5s)])
    == [(0, none), (20, none), (start, none)]
}
