// Outside callers that give up, and what becomes of their teams when the pool then closes.

import sim
import tasks
import teams { Caller, Member, Pool, Request }
import ../../support/requests { exactly }
import ../helpers { serve }

// Counts the nested jobs that have run.
locked port Progress = Tally { add, count }

type Tally { jobs: Int = 0 }

fn Tally.add(edit self) { @jobs += 1 }
fn Tally.count(self) -> Int { @jobs }

type Slow = nap(Duration) | unwanted_requests | endless_barriers | endless_nesting | ten_jobs

Slow is teams.Job {
  Value = Text
  Problem = ()

  fn run(self, edit member: Member<Slow>) -> Text {
    match self {
      :nap(length) => _ = tasks.sleep(length)
      :unwanted_requests => {
        _ = tasks.sleep(100ms)

        // The first is waiting when the pool closes, and the second comes afterward.
        for _ in 0..2 { expect member.run(exactly(2), :nap(0s)) fails :canceled }

        // A team of one asks for no threads, so neither that nor a deadline stops it.
        for alone in [exactly(1), Request { preferred: 1, length: 1s }] {
          expect tasks.limit_waits(0s, () => member.run(alone, :nap(0s))) == ["done"]
        }
      }
      :endless_barriers => loop {
        _ = tasks.sleep(300ms * member.rank)
        member.barrier()
      }
      :endless_nesting => _ = member.run(exactly(2), :endless_barriers)
      :ten_jobs => for _ in 0..10 {
        _ = member.run(Request { preferred: 2 }, :nap(100ms))
        Progress.add()
      }
    }

    "done"
  }
}

with Progress = Tally {}, Pool = teams.new<Slow>(3)

test "a caller that gives up stops holding back the queue" {
  sim.set_max_delay(0ms)
  zero = Clock.monotonic()
  serve((caller: Caller<Slow>) => tasks.each_index(3, who => {
    _ = tasks.sleep(100ms * who)
    match who {
      0 => _ = caller.run(exactly(1), :nap(10s))
      1 => expect tasks.limit_waits(1s, () => caller.run(exactly(3), :nap(0s))) fails :canceled
      else => {
        _ = caller.run(exactly(2), :nap(0s))
        expect (Clock.monotonic() - zero).seconds() == 1
      }
    }
  }))
}

test "an abandoned team keeps its threads until it ends, and the pool waits for it" {
  sim.set_max_delay(0ms)
  zero = Clock.monotonic()
  serve((caller: Caller<Slow>) => {
    expect tasks.limit_waits(1s, () => caller.run(exactly(2), :nap(10s))) fails :canceled
    expect caller.run(Request { preferred: 3 }, :nap(0s)) == ["done"]
  })

  expect (Clock.monotonic() - zero).seconds() == 10
}

test "a deadline around the pool ends all its teams, and it can be served again" {
  simulate(only: [], () => {
    expect tasks.limit_waits(1s, () => serve((caller: Caller<Slow>) => {
      tasks.each_index(2, _ => _ = caller.run(exactly(2), :endless_nesting))
    })) fails :canceled
  })

  expect serve((caller: Caller<Slow>) => caller.run(exactly(3), :nap(0s))).size == 3
}

test "a pool that's closing refuses the requests of abandoned teams" {
  serve((caller: Caller<Slow>) => tasks.limit_waits(1s, () => {
    _ = tasks.all(
      () => { expect caller.run(exactly(2), :nap(3s)) fails :canceled },
      () => {
        expect caller.run(exactly(1), :unwanted_requests) fails :canceled
      },
    )

    expect caller.run(exactly(1), :nap(0s)) fails :canceled
  }))
}

test "a pool that's closing cuts an abandoned team short" with Pool = teams.new<Slow>(4) {
  sim.set_max_delay(0ms)
  zero = Clock.monotonic()
  serve((caller: Caller<Slow>) => {
    expect tasks.limit_waits(250ms, () => caller.run(exactly(1), :ten_jobs)) fails :canceled
  })

  expect Progress.count() == 3 and Clock.monotonic() - zero == 300ms
}
