// When the oldest team starts, in programs where no job takes longer than it declared.

import random
import teams
import ../timetable { Plan, play, start_of }

// Arrives within 5 s of `earliest`, and takes just as long as it declares.
fn short_job(edit rng: random.Rng, earliest: Duration) -> Plan {
  work = 1s * rng.below(100)
  Plan { at: earliest + 1s * rng.below(5), size: 1 + rng.below(2), length: work, work }
}

test "a nested team's length doesn't stretch that of the team that it's in" {
  first = Plan { size: 2, length: 20s, nested: [Plan { size: 1, length: 1h, work: 20s }] }
  expect start_of(4, 4, [first, Plan { at: 2s, size: 1, length: 50m, work: 50m }]) == 20
}

test "the oldest starts by the time that was declared, however loose the inner lengths" (
  seed: u32,
) {
  var rng = random.new(seed), promised = 10
  var first = Plan { size: 1, work: 10s }
  for _ in 0..=rng.below(4) {
    first = Plan { size: 1 + rng.below(2), nested: [first] }
    if rng.below(4) > 0 {
      promised = 10 + rng.below(100)
      first.length = 1s * promised
    }
  }

  later = List.filled_by(4, _ => short_job(edit rng, 2s))
  expect start_of(7, 7, [first] + later) <= promised
}

test "a nested request doesn't pass the oldest unless that needs its team to end" {
  needed = Plan { size: 3, nested: [Plan { at: 3s, size: 3, work: 1s }] }
  bystander = Plan { size: 1, nested: [Plan { at: 2s, size: 2, work: 1h }] }
  expect start_of(4, 6, [needed, bystander, Plan { size: 1, work: 10s }]) == 11
}

test "a job can't take the threads that a team ahead of the oldest is waiting for" {
  first = Plan { size: 1, length: 100s, nested: [Plan { at: 2s, size: 4, work: 90s }] }
  jumper = Plan { at: 3s, size: 1, length: 90s, work: 90s }
  expect start_of(4, 4, [first, Plan { size: 2, length: 10s, work: 10s }, jumper]) == 100
}

test "once every nested request has been made, later jobs never delay the oldest" (seed: u32) {
  var rng = random.new(seed)

  // These can be served one after the other, so none is refused.
  var ahead = List.filled_by(1 + rng.below(2), at => {
    work = 1s * (20 + rng.below(100))
    inner = Plan { at: 2s + 1ms * at, size: 2 + rng.below(6), work }
    Plan { size: 1, length: work, nested: [inner] }
  })

  for _ in 0..2 {
    work = 1s * (10 + rng.below(100))
    ahead.push(Plan { size: 1 + rng.below(2), length: work, work })
  }

  (size, later) = (6 + rng.below(3), List.filled_by(6, _ => short_job(edit rng, 3s)))
  expect start_of(size, 8, ahead + later) <= start_of(size, 8, ahead)
}

test "a nested request that goes ahead doesn't prefer the threads that another is waiting for" {
  waiting = Plan { size: 1, length: 100s, nested: [Plan { at: 2s, size: 4, work: 80s }] }
  brief = Plan { size: 1, length: 10s, work: 10s }
  eager = Plan {
    size: 1,
    length: 100s,
    nested: [Plan { at: 3s, size: 1, preferred: 3, work: 90s }],
  }

  oldest = Plan { at: 1s, size: 5 }
  expect play(5, [waiting, brief, eager, oldest])
    == [(0, 1), (10, 4), (0, 1), (0, 1), (3, 1), (93, 5)]

  // With nobody waiting for them, it gets them.
  expect play(5, [Plan { ..waiting, nested: [], work: 80s }, brief, eager, oldest])
    == [(0, 1), (0, 1), (0, 1), (3, 3), (93, 5)]
}

test "what a request prefers never changes when the teams that were waiting start" (seed: u32) {
  var rng = random.new(seed)

  // These can be served one after the other, so none is refused.
  var others = List.filled_by(1 + rng.below(2), at => {
    inner = Plan { at: 2s + 1ms * at, size: 2 + rng.below(6), work: 1s * (20 + rng.below(100)) }
    Plan { size: 1, nested: [inner] }
  })

  others.push(Plan { at: 1s, size: 9 })
  for _ in 0..2 {
    work = 1s * (10 + rng.below(100))
    others.push(Plan { size: 1 + rng.below(2), length: work, work })
  }

  work = 1s * (1 + rng.below(100))
  length: teams.Length? = if rng.below(3) == 0 { none } else { work }
  modest = Plan { at: 3s, size: 1 + rng.below(2), length, work }
  seconds = [modest, Plan { ..modest, preferred: 9 }].map(inner => {
    play(9, others + [Plan { size: 1, nested: [inner] }]).map(((second, _)) => second)
  })

  expect seconds[0] == seconds[1]
}

test "a generous length lets a long job jump, and the oldest waits for it" {
  expect play(4, [
    Plan { size: 2, length: 1h, work: 3s },
    Plan { at: 1s, size: 4 },
    Plan { at: 2s, size: 1, length: 50m, work: 50m },
  ]) == [(0, 2), (3002, 4), (2, 1)]
}

test "a nested minimum that's asked for after a jump waits for that job, and so does the oldest" {
  expect play(4, [
    Plan { size: 2, length: 100s, nested: [Plan { at: 5s, size: 3, work: 90s }] },
    Plan { at: 1s, size: 4 },
    Plan { at: 2s, size: 1, length: 90s, work: 90s },
  ]) == [(0, 2), (92, 3), (182, 4), (2, 1)]
}

test "a team with no length keeps another's nested request waiting beside idle threads" {
  (length, nested_start, oldest_start) =
    each<(teams.Length?, Int, Int)>((none, 3600, 3600), (1h, 2, 3))
  expect play(4, [
    Plan { size: 1, length: 10s, nested: [Plan { at: 2s, size: 2, length: 1s, work: 1s }] },
    Plan { size: 1, length, work: 1h },
    Plan { at: 1s, size: 3 },
  ]) == [(0, 1), (nested_start, 2), (0, 1), (oldest_start, 3)]
}
