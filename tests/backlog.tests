// With a long queue, callers are woken in rounds.

import sim
import tasks
import teams { Caller, Member, Pool, Request }
import ./helpers { serve }

// Takes some time, and returns its number and when it ended.
data Nap { number: Int, length: Duration }

Nap is teams.Job {
  Value = (Int, MonotonicTime)
  Problem = ()

  fn run(self, edit _member: Member<Nap>) -> (Int, MonotonicTime) {
    _ = tasks.sleep(@length)
    (@number, Clock.monotonic())
  }
}

with Pool = teams.new<Nap>(1)

// One job in five takes long, which mustn't hold up the reports of those before it.
fn nap(caller: Caller<Nap>, number: Int) -> (Int, MonotonicTime) {
  caller.run(Request { preferred: 1 }, Nap { number, length: 10s * Int(number % 5 == 4) })[0]
}

test "each caller in a long queue gets its own values, within a round" {
  sim.set_max_delay(0ms)
  delays = serve((caller: Caller<Nap>) => tasks.map_index(40, who => {
    (number, ended) = nap(caller, who)
    expect number == who
    Clock.monotonic() - ended
  }))

  // A simulated sleep takes at least a millisecond.
  expect delays.max() == 1ms
}

test "no report is lost in any order of threads, while some callers give up" {
  simulate(only: [], () => serve((caller: Caller<Nap>) => tasks.each_index(12, who => {
    if who % 4 == 3 {
      _ = tasks.limit_waits(10s, () => nap(caller, who)) catch :canceled { return }
    } else {
      expect nap(caller, who).0 == who
    }
  })))
}

test "a pool that's canceled between rounds can be served again" {
  simulate(only: [], () => {
    expect tasks.limit_waits(1ms, () => serve((caller: Caller<Nap>) => {
      tasks.each_index(12, who => _ = nap(caller, who))
    })) fails :canceled

    serve((caller: Caller<Nap>) => tasks.each_index(12, who => {
      expect nap(caller, who).0 == who
    }))
  })
}
