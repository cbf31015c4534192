// Members that give up while they wait for the rest of their team, or for a nested one.

import tasks
import teams { Caller, Member, Pool }
import ../../support/requests { exactly }
import ../helpers { serve }

type Slow = nap(Duration) | impatient_barrier(late_by: Duration) | impatient_request

Slow is teams.Job {
  Value = Text
  Problem = ()

  fn run(self, edit member: Member<Slow>) -> Text {
    match self {
      :nap(length) => _ = tasks.sleep(length)
      :impatient_barrier(late_by) => {
        if member.rank == 2 { _ = tasks.sleep(late_by) }
        limit = if member.rank == 0 { 1s } else { 1h }
        tasks.limit_waits(limit, () => member.barrier()) catch e { return e.name }
      }
      :impatient_request => {
        _ = tasks.sleep(100ms)
        expect tasks.limit_waits(1s, () => member.run(exactly(2), :nap(0s))) fails :canceled
        _ = member.run(exactly(2), :nap(0s))
      }
    }

    "done"
  }
}

with Pool = teams.new<Slow>(3)

test "a member that gives up at a barrier breaks it for the others" {
  values = serve((caller: Caller<Slow>) => caller.run(exactly(3), :impatient_barrier(5s)))
  expect values == ["canceled", "member_left", "member_left"]
}

test "a barrier that fills as a member gives up passes for all or for none" {
  simulate(only: [], () => serve((caller: Caller<Slow>) => {
    values = caller.run(exactly(3), :impatient_barrier(1s))
    expect values == ["done", "done", "done"]
      or values == ["canceled", "member_left", "member_left"]
    expect caller.run(exactly(3), :nap(0s)).size == 3
  }))
}

test "a member can give up on a nested request, and ask again" {
  (_, values) = serve(
    (caller: Caller<Slow>) => tasks.all(
      () => caller.run(exactly(2), :nap(10s)),
      () => caller.run(exactly(1), :impatient_request),
    )
  )

  expect values == ["done"]
}
