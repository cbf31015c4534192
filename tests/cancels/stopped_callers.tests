// A limit on memory or CPU time can stop a caller at any point in its call.

import sim
import tasks
import teams { Caller, Member, Pool }
import ../../support/requests { exactly }
import ../helpers { serve }

// Counts the members that have begun and ended, in the teams of callers that may be stopped.
locked port Roll = Counts { begin, end, totals }

type Counts { begun: Int = 0, ended: Int = 0 }

fn Counts.begin(edit self) { @begun += 1 }
fn Counts.end(edit self) { @ended += 1 }
fn Counts.totals(self) -> (Int, Int) { (@begun, @ended) }

type Job = roll_call | haul(cargo: List<Int>) | nap(Duration) | nest(after: Duration)

Job is teams.Job {
  Value = Int
  Problem = ()

  fn run(self, edit member: Member<Job>) -> Int {
    match self {
      :roll_call => member.barrier()
      :haul(_) => {
        Roll.begin()
        member.barrier()
        Roll.end()
      }
      :nap(length) => _ = tasks.sleep(length)
      :nest(after) => {
        _ = tasks.sleep(after)
        expect member.run(exactly(2), :roll_call) == [0, 1]
      }
    }

    member.rank
  }
}

fn haul_under(memory: Int, caller: Caller<Job>, items: Size) {
  tasks.isolated(limits: tasks.Limits { memory }, () => {
    _ = caller.run(exactly(4), :haul(List.filled(items, 1)))
  }) catch tasks.StopReport(_) {}
}

with Pool = teams.new<Job>(4), Roll = Counts {}

test "a caller that runs out of memory costs the pool no threads" {
  sim.allow_panics(1)
  serve((caller: Caller<Job>) => {
    haul_under(12 << 20, caller, 1_000_000)
    expect caller.run(exactly(4), :roll_call) == [0, 1, 2, 3]
  })
}

test "a caller's team starts whole or not at all, wherever the caller's memory runs out" {
  sim.allow_panics(1)
  serve((caller: Caller<Job>) => {
    haul_under(each(1..=24) << 18, caller, 100_000)
    expect caller.run(exactly(4), :roll_call) == [0, 1, 2, 3]
  })

  expect Roll.totals() is (0, 0) | (4, 4)
}

// The caller's team starts at once, or after a wait, or the caller gives up first. That lets the
// two requests behind it start.
test "nobody is left hanging by a caller that's stopped as it asks, waits or gives up" {
  (at, patience) = each((0s, 1h), (1s, 1h), (1s, 5s))
  simulate(only: [:task_panic], () => serve((caller: Caller<Job>) => {
    tasks.each_index(4, who => match who {
      0 => {
        _ = tasks.sleep(at)
        tasks.isolated(() => tasks.limit_waits(patience, () => {
          _ = caller.run(exactly(3), :haul([])) catch :canceled { [] }
        })) catch tasks.StopReport(_) {}
      }
      1 => expect caller.run(exactly(1), :nap(10s)) == [0]
      2 => expect caller.run(exactly(1), :nest(after: 2s)) == [0]
      else => {
        _ = tasks.sleep(3s)
        expect caller.run(exactly(1), :roll_call) == [0]
      }
    })

    expect caller.run(exactly(4), :roll_call) == [0, 1, 2, 3]
  }))

  expect Roll.totals() is (0, 0) | (3, 3)
}
