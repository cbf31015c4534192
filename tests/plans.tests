// Plays out programs of nested teams, and says when each team started.

import sim
import tasks
import teams { Caller, Member, Pool, Request }
import ./helpers { serve }

// A team that's asked for after a wait of `at`. Each member runs the nested team for its rank, if
// there is one, and then works.
pub data Plan {
  at: Duration = 0s,
  size: Size,
  preferred: Size? = none,
  length: teams.Length? = none,
  nested: List<Plan> = [],
  work: Duration = 0s,
}

fn Plan.request(self) -> Request {
  Request { minimum: @size, preferred: @preferred else @size, length: @length }
}

// When a team started, and how many members it had.
type Starts = List<(MonotonicTime, Int)>

pub Plan is teams.Job {
  Value = Starts
  Problem = ()

  fn run(self, edit member: Member<Plan>) -> Starts {
    var starts: Starts = if member.rank == 0 { [(Clock.monotonic(), member.size)] } else { [] }
    if @nested.get(member.rank) is some(inner) {
      _ = tasks.sleep(inner.at)
      starts += member.run(inner.request(), inner).flatten()
    }

    _ = tasks.sleep(@work)
    starts
  }
}

// Returns the second in which each team started, and its size. Nested teams follow their parents.
pub fn play(pool_size: teams.PoolSize, plans: [Plan]) -> List<(Int, Int)> {
  sim.set_max_delay(0ms)
  zero = Clock.monotonic()
  with Pool = teams.new<Plan>(pool_size) {
    serve((caller: Caller<Plan>) => tasks.map(plans, plan => {
      _ = tasks.sleep(plan.at)
      caller.run(plan.request(), plan).flatten()
    }))
      .flatten()
      .map(((began, size)) => ((began - zero).seconds(), size))
  }
}

// Returns the second in which a team of `size` starts, if it's asked for after one second.
pub fn start_of(size: Size, pool_size: teams.PoolSize, others: List<Plan>) -> Int {
  play(pool_size, [Plan { at: 1s, size }] + others)[0].0
}
