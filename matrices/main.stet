// Times the forming of teams, and then batches of linear systems with each way of using threads.

import cores
import random
import teams { Caller, Pool }
import ./forming
import ./routines { Matrix, Routine, System }

// `outer` and `inner` are the largest teams that the two levels of routines ask for.
data Setup { title: Text, threads: teams.PoolSize, outer: Size, inner: Size }

data Batch { count: Size, size: Size }

const batches = [
  Batch { count: 1, size: 600 },
  Batch { count: 2, size: 400 },
  Batch { count: 16, size: 200 },
  Batch { count: 2000, size: 32 },
]

fn random_systems(batch: Batch) -> Frozen<List<System>> {
  var rng = random.new(1)
  Frozen.of(List.filled_by(batch.count, _ => System {
    a: random_matrix(edit rng, batch.size),
    b: random_matrix(edit rng, batch.size),
  }))
}

fn random_matrix(edit rng: random.Rng, size: Size) -> Frozen<Matrix> {
  Frozen.of(Matrix { size, cells: List.filled_by(size * size, _ => rng.float() - 0.5) })
}

// Returns the middle of five times, and the solutions.
fn time_solving(setup: Setup, systems: Frozen<List<System>>) -> (Duration, List<F64>) {
  with Pool = teams.new<Routine>(setup.threads) {
    teams.serve(
      count => cores.each(count, teams.work<Routine>),
      (caller: Caller<Routine>) => {
        var times = List<Duration>(), solutions = List<F64>()
        for _ in 0..5 {
          start = Clock.monotonic()
          solutions = routines.solve_all(caller, systems, setup.outer, setup.inner)
          times.push(Clock.monotonic() - start)
        }

        (times.sorted()[2], solutions)
      },
    )
  }
}

fn main() {
  threads = min(cores.count(), 255)
  forming.print_times(threads) catch teams.Failed(_) { panic("a probe has no failure of its own") }

  crowd = min(threads * threads, 255)
  setups = [
    Setup { title: "one thread", threads: 1, outer: 1, inner: 1 },
    Setup { title: "only the outer routine parallel", threads, outer: threads, inner: 1 },
    Setup { title: "only the inner ones parallel", threads, outer: 1, inner: threads },
    Setup { title: "both, on {crowd} threads", threads: crowd, outer: threads, inner: threads },
    Setup { title: "both, on a pool of {threads}", threads, outer: threads, inner: threads },
  ]

  inputs = batches.map(random_systems)
  expected = inputs.map(systems => time_solving(setups[0], systems).1)
  headings = batches.map(batch => "{batch.count}x{batch.size}".pad_start(9))
  Console.print("\n" + "milliseconds, for systems x rows".pad_end(34) + headings.join(""))
  for setup in setups {
    var line = setup.title.pad_end(34)
    for at, systems in inputs {
      (time, solutions) = time_solving(setup, systems)
      if solutions != expected[at] { panic("the solutions depend on the threads") }
      line.add((time.float_seconds() * 1000.0).to_fixed(1).pad_start(9))
    }

    Console.print(line)
  }
}
