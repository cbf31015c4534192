import sim
import tasks
import teams { Caller, Member, Pool, Request }
import ./helpers { serve }

// Takes some time, and returns when it began.
data Nap { length: Duration }

Nap is teams.Job {
  Value = MonotonicTime
  Problem = ()

  fn run(self, edit _member: Member<Nap>) -> MonotonicTime {
    began = Clock.monotonic()
    _ = tasks.sleep(@length)
    began
  }
}

data Arrival { at: Duration, size: Size, length: Duration }

// Returns the second in which each job started.
fn start_times(arrivals: [Arrival]) -> List<Int> {
  sim.set_max_delay(0ms)
  zero = Clock.monotonic()
  with Pool = teams.new<Nap>(4) {
    serve((caller: Caller<Nap>) => tasks.map(arrivals, Arrival { at, size, length } => {
      _ = tasks.sleep(at)
      began = caller.run(Request { minimum: size, preferred: size, length }, Nap { length })
      (began[0] - zero).seconds()
    }))
  }
}

test "short jobs use the threads that are gathered for a large team, which starts on time" {
  expect start_times([
    Arrival { at: 0s, size: 2, length: 10s },
    Arrival { at: 1s, size: 4, length: 5s },
    Arrival { at: 2s, size: 1, length: 9s },
    Arrival { at: 3s, size: 2, length: 2s },
    Arrival { at: 4s, size: 1, length: 4s },
  ]) == [0, 10, 15, 3, 5]
}

test "a stream of short jobs doesn't starve a large team" {
  var arrivals: List<Arrival> = [
    Arrival { at: 0s, size: 1, length: 10s },
    Arrival { at: 500ms, size: 4, length: 1s },
  ]

  for second in 1..40 {
    arrivals.push(Arrival { at: 1s * second, size: 1, length: 2500ms })
  }

  starts = start_times(arrivals)
  expect starts[1] == 10
  expect starts[2..].count(second => second < 10) == 7
}
