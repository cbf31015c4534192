// A limit on memory or CPU time can stop a caller at any point in its call.

import sim
import tasks
import teams { Caller, Member, Pool, Request }
import ./helpers { serve }

data Haul { cargo: List<Int> = [] }

Haul is teams.Job {
  Value = Int
  Problem = ()

  fn run(self, edit member: Member<Haul>) -> Int {
    member.barrier()
    member.rank
  }
}

fn exactly(size: Size) -> Request { Request { minimum: size, preferred: size } }

with Pool = teams.new<Haul>(4)

test "a caller that runs out of memory costs the pool no threads" {
  sim.allow_panics(1)
  serve((caller: Caller<Haul>) => {
    tasks.isolated(limits: tasks.Limits { memory: 12 << 20 }, () => {
      _ = caller.run(exactly(4), Haul { cargo: List.filled(1_000_000, 1) })
    }) catch tasks.StopReport(_) {}

    expect caller.run(exactly(4), Haul {}) == [0, 1, 2, 3]
  })
}
