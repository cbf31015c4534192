// Times a numerical library's heavy use of a pool with a thread for each core.
//
//     load [all | systems | nested | callers] [PERCENT [THREADS]]

import cores
import random
import tasks
import teams { Caller, Failed, Job, Pool, Request }
import ../support/requests { exactly }
import ./batches
import ./drills { Drill }
import ./routines { Routine }

// At 100 percent, each part does this much.
const passes_over_batches = 20
const nested_teams = 100_000
const callers = 100
const requests_each = 200
const waves_of_callers = 5

type Part = systems | nested | callers

fn solve_batches(caller: Caller<Routine>, threads: Size, passes: Int) {
  for batch in batches.all {
    systems = batch.random_systems()
    timed("{passes} times {batch.count}x{batch.size}", () => {
      for _ in 0..passes { _ = routines.solve_all(caller, systems, threads, threads) }
    })
  }
}

fn nest_teams(caller: Caller<Drill>, threads: Size, count: Int) {
  timed("{count} nested teams", () => {
    _ = caller.run(Request { preferred: 1 }, :series(count, threads - 1))
  })
}

// Each job declares twice the length of its work.
fn call_at_once(caller: Caller<Drill>, threads: Size, requests: Int) {
  timed("{waves_of_callers} times {callers * requests} requests", () => {
    for wave in 0..waves_of_callers {
      tasks.each_index(callers, who => {
        var rng = random.new(wave * callers + who)
        for _ in 0..requests {
          size = if rng.below(20) == 0 { threads } else { min(threads, 1 + rng.below(2)) }
          micros = 1 + rng.below(50)
          request = exactly(size, length: 2us * micros)
          if caller.run(request, :chore(micros)).size != size { panic("a team was wrong") }
        }
      })
    }
  })
}

fn timed<E>(title: Str, work: fn() fails E) fails E {
  start = Clock.monotonic()
  work()
  Console.print(title.pad_end(28) + "{(Clock.monotonic() - start).ms()} ms".pad_start(9))
}

// The routines and the drills are different types of job, so each part has a pool of its own.
fn run(part: Part, percent: Int, threads: teams.PoolSize) {
  match part {
    :systems => with Pool = teams.new<Routine>(threads) {
      passes = (passes_over_batches * percent).ceil_div(100)
      serve<Routine>(caller => solve_batches(caller, threads, passes))
    }
    :nested => with Pool = teams.new<Drill>(threads) {
      serve<Drill>(caller => nest_teams(caller, threads, nested_teams * percent / 100))
    }
    :callers => with Pool = teams.new<Drill>(threads) {
      serve<Drill>(caller => call_at_once(caller, threads, requests_each * percent / 100))
    }
  }
}

fn serve<J: Job>(body: concurrent fn(Caller<J>) fails teams.Error | Failed<J.Problem>) {
  teams.serve(count => cores.each(count, teams.work<J>), body) catch Failed(_) {
    panic("no job in the load has a failure of its own")
  }
}

fn main() {
  args = Env.args()
  name = args.get(0).map(arg => "{arg}") else "all"
  parts = Part.all.filter(part => name == "all" or name == part.name)
  percent = args.get(1)?.to_int() else 100
  threads = args.get(2)?.to_int() else min(cores.count(), 255)
  for part in parts { run(part, percent, threads) }
}
