// A canceled task may sleep for only 5 s more, so a leader whose team takes longer has to poll for
// its report. That needs real threads, since a simulation may stop a canceled task that polls.

import cores
import tasks
import teams { Caller, Member, Pool, Request }

type Part = impatient | slow

Part is teams.Job {
  Value = Int
  Problem = ()

  // allow(may-not-terminate): a slow team asks for no others.
  fn run(self, edit member: Member<Part>) -> Int {
    match self {
      :impatient if member.rank == 0 => tasks.limit_waits(1s, () => member.run(pair, :slow)).sum()
      :impatient =>
        tasks.cancel_when(() => member.run(pair, :slow), () => _ = tasks.sleep(1s)).sum()
      :slow => {
        _ = tasks.sleep(7s * member.rank)
        member.rank + 1
      }
    }
  }
}

const pair = Request { minimum: 2, preferred: 2 }

fn main() {
  with Pool = teams.new<Part>(4) {
    values = teams.serve(
      count => cores.each(count, teams.work<Part>),
      (caller: Caller<Part>) => caller.run(pair, :impatient),
    )

    if values != [3, 3] { panic("a canceled leader lost its team's values") }
  }
}
