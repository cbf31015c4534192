// An inner routine that declares no length is covered by those of the teams that it's in.

import ../timetable { Plan, play }

test "a job that has jumped the queue can nest a team with no length" {
  long = Plan { size: 2, length: 100s, work: 100s }
  jumper = Plan { at: 2s, size: 1, length: 10s, nested: [Plan { at: 1s, size: 2, work: 5s }] }
  expect play(4, [long, Plan { at: 1s, size: 3 }, jumper]) == [(0, 2), (100, 3), (2, 1), (3, 2)]
}

test "a nested request passes by its team's length, until that team is overdue" {
  (at, nested_start, oldest_start) = each((2s, 2, 3), (12s, 1000, 1000))
  long = Plan { size: 2, length: 1000s, work: 1000s }
  brief = Plan { size: 2, length: 10s, nested: [Plan { at, size: 2, work: 1s }] }
  expect play(5, [long, brief, Plan { at: 1s, size: 3 }])
    == [(0, 2), (0, 2), (nested_start, 2), (oldest_start, 3)]
}

test "no job jumps on the strength of a length that a running team only inherited" {
  first = Plan { size: 1, length: 100s, nested: [Plan { size: 2, work: 5s }], work: 90s }
  later = Plan { at: 2s, size: 2, length: 50s }
  expect play(4, [first, Plan { at: 1s, size: 3 }, later]) == [(0, 1), (0, 2), (5, 3), (5, 2)]
}

test "a request ends by the sooner of its own length and its team's" {
  (outer, own, start) = each((10s, 1h, 2), (1h, 10s, 2), (1h, 1h, 100))
  long = Plan { size: 2, length: 100s, work: 100s }
  brief = Plan { size: 2, length: outer, nested: [Plan { at: 2s, size: 2, length: own }] }
  expect play(5, [long, brief, Plan { at: 1s, size: 3 }])[2] == (start, 2)
}

test "a request that passes by an inherited length can't wait for other teams" {
  inner = Plan { at: 2s, size: 2, nested: [Plan { size: 2 }] }
  plans = [
    Plan { size: 2, length: 100s, work: 100s },
    Plan { size: 2, length: 10s, nested: [inner] },
  ]
  expect play(5, plans + [Plan { at: 1s, size: 3 }]) fails :would_delay
}

// The oldest needs either of the first two teams to end, and the second is due sooner.
test "an inherited length picks which request unblocks the oldest, and that one can still wait" {
  slow = Plan { size: 1, nested: [Plan { at: 2s, size: 2, length: 500s }] }
  inner = Plan { at: 3s, size: 2, nested: [Plan { size: 2 }] }
  quick = Plan { size: 1, length: 100s, nested: [inner] }
  starts = play(4, [slow, quick, Plan { size: 1, work: 10s }, Plan { at: 1s, size: 3 }])
  expect starts[3..5] == [(3, 2), (10, 2)] and starts.last() == (10, 3)
}

test "a piece's request passes by its team's length, until that team is overdue" {
  (at, nested_start, oldest_start) = each((2s, 2, 3), (12s, 1000, 1000))
  long = Plan { size: 2, length: 1000s, work: 1000s }
  brief = Plan { size: 2, length: 10s, nested: [Plan { at, size: 2, work: 1s }], is_loop: true }
  expect play(5, [long, brief, Plan { at: 1s, size: 3 }])
    == [(0, 2), (0, 2), (nested_start, 2), (oldest_start, 3)]
}

test "a piece in a job that has jumped the queue can't wait for other teams" {
  jumper = Plan { at: 2s, size: 1, length: 10s, nested: [Plan { size: 3 }], is_loop: true }
  long = Plan { size: 2, length: 100s, work: 100s }
  expect play(4, [long, Plan { at: 1s, size: 3 }, jumper]) fails :would_delay
}
