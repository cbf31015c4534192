// Where jumping the queue meets nesting.

import random
import sim
import tasks
import teams { Caller, Member, Pool }
import ../support/requests { exactly }
import ./helpers { serve }

// Each member works for `before`, asks for the `nested` team, and works for `after` even if that's
// refused.
data Errand { before: Duration, nested: Nested? = none, after: Duration = 0s }
data Nested { size: Size, length: Duration, is_declared: Bool = true }

data Diary { began: MonotonicTime, refusal: teams.Error? = none }

Errand is teams.Job {
  Value = Diary
  Problem = ()

  fn run(self, edit member: Member<Errand>) -> Diary {
    var diary = Diary { began: Clock.monotonic() }
    _ = tasks.sleep(@before)
    if @nested is some(Nested { size, length, is_declared }) {
      request = exactly(size, if is_declared { length } else { none })
      _ = member.run(request, Errand { before: length }) catch teams.Error(error) {
        diary.refusal = error
        []
      }
    }

    _ = tasks.sleep(@after)
    diary
  }
}

data Arrival { at: Duration, size: Size, length: teams.Length?, job: Errand }

fn plain(at: Duration, size: Size, length: Duration) -> Arrival {
  Arrival { at, size, length, job: Errand { before: length } }
}

// Its length allows for its members' nested teams to take turns.
fn nesting(at: Duration, size: Size, nested: Nested) -> Arrival {
  job = Errand { before: 1s, nested, after: 2s }
  Arrival { at, size, length: 3s + nested.length * size, job }
}

// Returns the second in which each job started, and why a nested request of its was refused.
fn play(pool_size: teams.PoolSize, arrivals: [Arrival]) -> List<(Int, teams.Error?)> {
  sim.set_max_delay(0ms)
  zero = Clock.monotonic()
  with Pool = teams.new<Errand>(pool_size) {
    serve((caller: Caller<Errand>) => tasks.map(arrivals, Arrival { at, size, length, job } => {
      _ = tasks.sleep(at)
      diaries = caller.run(exactly(size, length), job)
      ((diaries[0].began - zero).seconds(), diaries.filter_map(diary => diary.refusal).first())
    }))
  }
}

test "a job that has jumped the queue can't wait for another team's threads" {
  jumper = nesting(2s, 1, Nested { size: 3, length: 5s })
  expect play(4, [plain(0s, 2, 20s), plain(1s, 4, 1s), jumper])
    == [(0, none), (20, none), (2, :would_delay)]
}

test "nor can it wait behind the team that it passed, once its length no longer covers that" {
  (before, refusal) = each<(Duration, teams.Error?)>((1s, none), (9s, :would_delay))
  var jumper = nesting(2s, 1, Nested { size: 2, length: 5s, is_declared: false })
  jumper.job.before = before
  expect play(6, [plain(0s, 3, 20s), plain(0s, 1, 50s), plain(1s, 5, 1s), jumper])
    == [(0, none), (0, none), (20, none), (2, refusal)]
}

test "its own nested teams can take turns" {
  jumper = nesting(2s, 2, Nested { size: 2, length: 5s })
  expect play(5, [plain(0s, 2, 20s), plain(1s, 5, 1s), jumper])
    == [(0, none), (20, none), (2, none)]
}

test "it can wait like any other once the team that it passed has started" {
  early = Arrival { at: 0s, size: 2, length: 20s, job: Errand { before: 2500ms } }
  jumper = nesting(2s, 1, Nested { size: 3, length: 5s })
  expect play(4, [early, plain(1s, 3, 9s), jumper]) == [(0, none), (2, none), (2, none)]
}

test "a job that didn't jump can wait, whatever length it declared" {
  first = nesting(0s, 1, Nested { size: 3, length: 5s })
  expect play(4, [plain(0s, 2, 20s), first, plain(500ms, 4, 1s)])
    == [(0, none), (0, none), (27, none)]
}

test "a nested team of one lets others jump by the length that it declares" {
  (is_declared, start) = each((true, 2), (false, 21))
  job = Errand { before: 0s, nested: Nested { size: 1, length: 20s, is_declared } }
  expect play(4, [
    Arrival { at: 0s, size: 2, length: none, job },
    plain(1s, 4, 1s),
    plain(2s, 1, 5s),
  ]) == [(0, none), (20, none), (start, none)]
}

test "later jobs that keep to their lengths never change when the oldest starts" (seed: u32) {
  var rng = random.new(seed)
  var arrivals: List<Arrival> = [
    plain(0s, 1, 1s * (10 + rng.below(30))),
    plain(0s, 2, 1s * (10 + rng.below(30))),
    plain(1s, 5 + rng.below(3), 1s),
  ]

  undisturbed = play(7, arrivals)[2]
  for _ in 0..6 {
    (size, length) = (1 + rng.below(5), 1s * rng.below(6))
    nested = Nested { size, length, is_declared: rng.below(3) > 0 }
    arrivals.push(nesting(1s * (2 + rng.below(15)), 1 + rng.below(2), nested))
  }

  expect play(7, arrivals)[2] == undisturbed
}
