// A thread has to earn its spins, which takes more waits than a search over thread orders has time
// for. So these jobs set their threads to spin, and then wake or cancel them at each kind of wait.

import cores
import sim
import ./support/requests { exactly }

// A simulated spin gives way to the other threads 144 times, and then sleeps. A lag is how many
// times the thread that it's waiting for gives way first.
fn each_lag() -> Int { each(0, 1, 17, 140, 144, 148, 300) }

fn dawdle(lag: Int) {
  for _ in 0..lag { _ = tasks.sleep(0s) }
}

type Step =
  | linger
  | hold
  | meet
  | take_turns
  | cancel_barrier(is_raced: Bool)
  | cancel_request
  | cancel_leader
  | cancel_and_linger

// Waking `alarm` cancels the wait that the step is about.
data Spin { step: Step, lag: Int, alarm: tasks.Notify }

fn Member.spin_next(edit self) { @mailbox.patience = patience.eager() }

Spin is Job {
  Value = Text
  Problem = ()

  fn run(self, edit member: Member<Spin>) -> Text {
    member.spin_next()
    match @step {
      :linger => dawdle(@lag * member.rank)
      :hold => _ = tasks.sleep(1h)
      :meet => for late in 0..member.size {
        member.spin_next()
        if member.rank == late { dawdle(@lag) }
        member.barrier()

        // All but the last to arrive have spun.
        spun = member.share("{patience.has_spun(member.mailbox.patience)}")
        expect late > 0 or spun.value.count(text => text == "true") == member.size - 1
      }
      :take_turns => expect member.run(exactly(2), Spin { ..self, step: :linger }).size == 2
      :cancel_barrier(is_raced) => return tasks.cancel_on_wake(
        if member.rank == 0 { @alarm } else { tasks.Notify.new() },
        () => {
          member.barrier()
          member.spin_next()
          if member.rank == 2 {
            dawdle(@lag)
            @alarm.wake_all()
            if not is_raced { _ = tasks.sleep(1m) }
          }

          member.barrier()
          Text("done")
        },
      ) catch e {
        return e.name
      }
      :cancel_request => {
        _ = tasks.sleep(1m)  // The other team starts meanwhile.
        expect tasks.cancel_when(
          () => member.run(exactly(2), Spin { ..self, step: :linger }),
          () => dawdle(@lag),
        ) fails :canceled
      }
      :cancel_leader => expect tasks.cancel_on_wake(@alarm, () => member.run(exactly(2), Spin {
        ..self,
        step: :cancel_and_linger,
      })) == ["done", "done"]
      :cancel_and_linger => if member.rank == 1 {
        dawdle(@lag)
        @alarm.wake_all()
        dawdle(@lag)
      }
    }

    // The thread's next wait is for a report, another job or the end.
    member.spin_next()
    "done"
  }
}

fn spin(step: Step, lag: Int) -> Spin { Spin { step, lag, alarm: tasks.Notify.new() } }

// The last team would be upset by any letter that was left unread.
fn in_any_order(body: concurrent fn(Caller<Spin>) fails Error | Failed<()>) {
  simulate(
    only: [],
    () => serve(
      count => cores.each(count, work<Spin>),
      (caller: Caller<Spin>) => {
        body(caller)
        expect caller.run(exactly(3), spin(:linger, 0)) == ["done", "done", "done"]
      },
    ),
  )
}

with Pool = new<Spin>(3)

test "a member that's spinning at a barrier is woken" {
  lag = each_lag()
  in_any_order(caller => _ = caller.run(exactly(3), spin(:meet, lag)))
}

test "a thread that's spinning is woken for a grant, a report or a job" {
  lag = each_lag()
  in_any_order(caller => _ = caller.run(exactly(2), spin(:take_turns, lag)))
}

test "a member that's spinning at a barrier is canceled" {
  (lag, is_raced) = (each_lag(), each(false, true))
  in_any_order(caller => {
    values = caller.run(exactly(3), spin(:cancel_barrier(is_raced), lag))
    expect values == ["canceled", "member_left", "member_left"]
      or (is_raced and values == ["done", "done", "done"])
  })
}

test "a member that's spinning for a grant is canceled" {
  lag = each_lag()
  in_any_order(
    caller => _ = tasks.all(
      () => caller.run(exactly(1), spin(:cancel_request, lag)),
      () => caller.run(exactly(2), spin(:hold, 0)),
    )
  )
}

test "a leader that's canceled as it spins still gets its report" {
  // This keeps the lag under 5 s. test/long_cancel.stet has a longer one.
  sim.set_max_delay(5ms)
  lag = each_lag()
  in_any_order(caller => _ = caller.run(exactly(1), spin(:cancel_leader, lag)))
}

test "a pool that's canceled as its idle threads spin stops, and can be served again" {
  job = spin(:linger, each_lag())
  simulate(only: [], () => {
    for _ in 0..2 {
      tasks.cancel_on_wake(
        job.alarm,
        () => serve(
          count => cores.each(count, work<Spin>),
          (caller: Caller<Spin>) => {
            expect caller.run(exactly(3), Spin { ..job, lag: 0 }).size == 3
            dawdle(job.lag)
            job.alarm.wake_all()
            expect tasks.sleep(1h) is :canceled
          },
        ),
      )
    }
  })
}

// A porter stops when its thread is canceled.
test "an order that's left for a porter is taken by a member that gives up, or at closing" {
  var desk = Desk<Spin> { scheduler: Scheduler.new(3) }
  _ = desk.open()
  (one, job) = (Ask { needed: 1, wanted: 1 }, spin(:linger, 0))
  _ = desk.submit_outside(one, Address.new(), job)
  _ = desk.submit_outside(one, Address.new(), job)
  [:start(parent, _), _] = desk.fetch_orders() else panic("the teams didn't start")

  // A nested request waits behind a pair, until that's withdrawn.
  pair = desk.submit_outside(Ask { needed: 2, wanted: 2 }, Address.new(), job)
  :queued(nested, _) = desk.submit(Ask { ..one, ancestors: parent.family }, :nested(0))
    else panic("the request didn't wait")
  expect desk.withdraw_outside(pair)

  orders = if each(true, false) { desk.withdraw(nested) } else { desk.close() }
  expect orders.first() is some(:start(grant, :nested(0))) and grant.ticket == nested
}
