// A canceled task may sleep for only 5 s more, so a leader whose team takes longer has to poll for
// its report. A simulation can't run that, since its time stands still while a thread polls.

import cores
import tasks
import teams { Caller, Member, Pool, Request }

type Part = impatient | slow

Part is teams.Job {
  Value = Int
  Problem = ()

  // allow(may-not-terminate): a slow team asks for no others.
  fn run(self, edit member: Member<Part>) -> Int {
    if self is :impatient {
      return tasks.limit_waits(1s, () => member.run(pair, :slow)).sum()
    }

    _ = tasks.sleep(7s * member.rank)
    member.rank + 1
  }
}

const pair = Request { minimum: 2, preferred: 2 }

fn main() {
  with Pool = teams.new<Part>(2) {
    values = teams.serve(
      count => cores.each(count, teams.work<Part>),
      (caller: Caller<Part>) => caller.run(Request { preferred: 1 }, :impatient),
    )

    if values != [3] { panic("the canceled leader lost its team's values") }
  }
}
