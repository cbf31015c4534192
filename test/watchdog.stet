// A canceled leader's other tasks keep running for as long as it waits for its team. That needs
// real threads, since a simulation may stop a canceled task that polls.

import cores
import tasks
import teams { Caller, Member, Pool, Request }

locked port Flags = Raised { raise, is_raised }

type Raised { times: Set<Int> = Set() }

fn Raised.raise(edit self, time: Int) { @times.add(time) }
fn Raised.is_raised(self, time: Int) -> Bool { @times.has(time) }

// Each part is about the flag that's raised after that many seconds.
type Part = leader(Int) | follower(Int)

const pair = Request { minimum: 2, preferred: 2 }
const slack = 3s

Part is teams.Job {
  Value = ()
  Problem = ()

  // allow(may-not-terminate): a follower asks for no team.
  fn run(self, edit member: Member<Part>) {
    match self {
      :leader(time) => _ = tasks.all(
        () => tasks.limit_waits(1s, () => member.run(pair, :follower(time))),
        () => {
          _ = tasks.sleep(1s * time)
          Flags.raise(time)
        },
      )
      :follower(time) => {
        start = Clock.monotonic()
        while not Flags.is_raised(time) and tasks.sleep(10ms) is :woke {
          if Clock.monotonic() - start > 1s * time + slack { panic("a watchdog never woke") }
        }
      }
    }
  }
}

fn check(caller: Caller<Part>, time: Int) {
  start = Clock.monotonic()
  _ = caller.run(Request { preferred: 1 }, :leader(time))
  late_by = Clock.monotonic() - start - 1s * time
  if late_by < 0s or late_by > slack { panic("a job didn't end when its flag was raised") }
}

fn main() {
  with Flags = Raised {}, Pool = teams.new<Part>(4) {
    _ = teams.serve(
      count => cores.each(count, teams.work<Part>),
      (caller: Caller<Part>) => tasks.all(() => check(caller, 7), () => check(caller, 12)),
    )
  }
}
