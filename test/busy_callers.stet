// A team starts even while another task keeps the callers' thread busy. That needs real threads,
// since a simulation's time stands still while anything computes.

import cores
import tasks
import teams { Caller, Member, Pool, Request }

locked port Flag = Raised { raise, is_raised }

type Raised { is_up: Bool = false }

fn Raised.raise(edit self) { @is_up = true }
fn Raised.is_raised(self) -> Bool { @is_up }

data Signal {}

Signal is teams.Job {
  Value = ()
  Problem = ()

  fn run(self, edit member: Member<Signal>) {
    member.barrier()
    Flag.raise()
  }
}

// Returns whether the team ran while this thread's other tasks couldn't.
fn compute_until_raised() -> Bool {
  start = Clock.monotonic()
  while not Flag.is_raised() {
    if Clock.monotonic() - start > 2s { return false }
  }

  true
}

// The computation is next in line when the caller waits.
fn runs_meanwhile() -> Bool {
  turn = tasks.Notify.new()
  with Flag = Raised {}, Pool = teams.new<Signal>(2) {
    teams.serve(
      count => cores.each(count, teams.work<Signal>),
      (caller: Caller<Signal>) => tasks.all(
        () => turn.wait() is :woke and compute_until_raised(),
        () => {
          _ = tasks.sleep(10ms)
          _ = tasks.may_wait()
          turn.wake_all()
          caller.run(Request { preferred: 2 }, Signal {})
        },
      ).0,
    )
  }
}

// Now and then `caller.run` lets the computation go before it has asked, so this has several tries.
fn main() {
  for _ in 0..10 {
    if runs_meanwhile() { return }
  }

  panic("a team waited for the callers' thread")
}
