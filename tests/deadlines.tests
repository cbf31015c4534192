// A routine can't choose the size of its team, so it has to hear of a deadline at any size.

import sim
import tasks
import teams { Caller, Member, Pool, Request }
import ./helpers { serve }

// Works past its deadline, and then meets its team.
data Overdue {}

Overdue is teams.Job {
  Value = ()
  Problem = ()

  fn run(self, edit member: Member<Overdue>) {
    tasks.limit_waits(1s, () => {
      _ = tasks.sleep(1h)
      member.barrier()
    })
  }
}

with Pool = teams.new<Overdue>(3)

test "a team of one hears of its deadline at a barrier" {
  expect serve(
    (caller: Caller<Overdue>) => caller.run(Request { preferred: 1 }, Overdue {})
  ) fails :canceled
}
