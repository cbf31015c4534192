// Has real limits on memory and CPU time stop callers, on real threads. It panics if that costs the
// pool a thread.

import cores
import tasks
import teams { Caller, Member, Pool, Request }

data Haul { cargo: List<Int> = [] }

Haul is teams.Job {
  Value = Int
  Problem = ()

  fn run(self, edit member: Member<Haul>) -> Int {
    member.barrier()
    member.rank
  }
}

const everyone = Request { minimum: 4, preferred: 4 }

// Repeats a request until one of the limits stops it, or else as many `times` as it says.
fn haul_under(limits: tasks.Limits, caller: Caller<Haul>, items: Size, times: Int) {
  tasks.isolated(limits, () => {
    for _ in 0..times {
      _ = caller.run(everyone, Haul { cargo: List.filled(items, 1) })
    }
  }) catch tasks.StopReport(_) {}

  if caller.run(everyone, Haul {}) != [0, 1, 2, 3] { panic("a later team wasn't whole") }
}

fn main() {
  with Pool = teams.new<Haul>(4) {
    teams.serve(
      count => cores.each(count, teams.work<Haul>),
      (caller: Caller<Haul>) => {
        haul_under(tasks.Limits { memory: 12 << 20 }, caller, 1_000_000, 1)
        for _ in 0..100 {
          haul_under(tasks.Limits { cpu: :total(50ms) }, caller, 100_000, Int.max_value())
        }
      },
    )
  }
}
