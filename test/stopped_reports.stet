// Stops callers while they wait for large values. It panics if the pool keeps those.

import cores
import runtime
import tasks
import teams { Caller, Member, Pool, Request }

data Fill { bytes: Size }

Fill is teams.Job {
  Value = List<u8>
  Problem = ()

  fn run(self, edit _member: Member<Fill>) -> List<u8> {
    _ = tasks.sleep(3ms)
    List.filled(@bytes, 1)
  }
}

const alone = Request { preferred: 1 }

fn stop_soon() {
  _ = tasks.sleep(1ms)
  runtime.abort_task(:transient("stopped"))
}

fn main() {
  with Pool = teams.new<Fill>(1) {
    teams.serve(
      count => cores.each(count, teams.work<Fill>),
      (caller: Caller<Fill>) => {
        for _ in 0..100 {
          tasks.isolated(() => {
            _ = tasks.all(stop_soon, () => caller.run(alone, Fill { bytes: 4 << 20 }))
          }) catch tasks.StopReport(_) {}

          _ = caller.run(alone, Fill { bytes: 0 })
        }

        if runtime.read(:memory) is not some(bytes) or bytes > 100 << 20 {
          panic("the stopped callers' values were kept")
        }
      },
    )
  }
}
