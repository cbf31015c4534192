// Short outside jobs borrow the threads that are being gathered for the oldest team.

import ../timetable { Plan, honest, play }

test "short jobs use the threads that are gathered for a large team, which starts on time" {
  expect play(4, [
    honest(at: 0s, size: 2, length: 10s),
    honest(at: 1s, size: 4, length: 5s),
    honest(at: 2s, size: 1, length: 9s),
    honest(at: 3s, size: 2, length: 2s),
    honest(at: 4s, size: 1, length: 4s),
  ]) == [(0, 2), (10, 4), (15, 1), (3, 2), (5, 1)]
}

test "a stream of short jobs doesn't starve a large team" {
  var plans: List<Plan> = [honest(0s, 1, 10s), honest(500ms, 4, 1s)]
  for second in 1..40 { plans.push(honest(1s * second, 1, 2500ms)) }
  starts = play(4, plans).map(((second, _)) => second)
  expect starts[1] == 10
  expect starts[2..].count(second => second < 10) == 7
}
