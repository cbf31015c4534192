// When the oldest team starts, in programs where no job takes longer than it declared.

import sim
import tasks
import teams { Caller, Member, Pool, Request }
import ./helpers { serve }

// A team that's asked for after a wait of `at`. Each member runs the nested team for its rank, if
// there is one, and then works.
data Plan {
  at: Duration = 0s,
  size: Size,
  length: teams.Length? = none,
  nested: List<Plan> = [],
  work: Duration = 0s,
}

fn Plan.request(self) -> Request {
  Request { minimum: @size, preferred: @size, length: @length }
}

Plan is teams.Job {
  Value = MonotonicTime
  Problem = ()

  fn run(self, edit member: Member<Plan>) -> MonotonicTime {
    began = Clock.monotonic()
    if @nested.get(member.rank) is some(inner) {
      _ = tasks.sleep(inner.at)
      _ = member.run(inner.request(), inner)
    }

    _ = tasks.sleep(@work)
    began
  }
}

// Returns the second in which a team of `size` starts, if it's asked for after one second.
fn start_of(size: Size, pool_size: teams.PoolSize, others: List<Plan>) -> Int {
  sim.set_max_delay(0ms)
  zero = Clock.monotonic()
  plans = [Plan { at: 1s, size }] + others
  with Pool = teams.new<Plan>(pool_size) {
    serve((caller: Caller<Plan>) => tasks.map(plans, plan => {
      _ = tasks.sleep(plan.at)
      (caller.run(plan.request(), plan)[0] - zero).seconds()
    }))[0]
  }
}

test "a nested team's length doesn't stretch that of the team that it's in" {
  first = Plan { size: 2, length: 20s, nested: [Plan { size: 1, length: 1h, work: 20s }] }
  expect start_of(4, 4, [first, Plan { at: 2s, size: 1, length: 50m, work: 50m }]) == 20
}
