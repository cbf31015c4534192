// Times the forming of teams, and then batches of linear systems with each way of using threads.

import cores
import teams { Caller, Pool }
import ./batches
import ./forming
import ./routines { Routine, Sharing, System }

// `outer` and `inner` are the largest teams that the two levels of routines ask for.
data Setup {
  title: Text,
  threads: teams.PoolSize,
  outer: Size,
  inner: Size,
  sharing: Sharing = :by_loop,
}

// Returns the middle of five times, and the solutions.
fn time_solving(setup: Setup, systems: Frozen<List<System>>) -> (Duration, List<F64>) {
  with Pool = teams.new<Routine>(setup.threads) {
    teams.serve(
      count => cores.each(count, teams.work<Routine>),
      (caller: Caller<Routine>) => {
        var times = List<Duration>(), solutions = List<F64>()
        for _ in 0..5 {
          start = Clock.monotonic()
          solutions = routines.solve_all(caller, systems, setup.outer, setup.inner, setup.sharing)
          times.push(Clock.monotonic() - start)
        }

        (times.sorted()[2], solutions)
      },
    )
  }
}

fn milliseconds(time: Duration) -> Text { (time.float_seconds() * 1000.0).to_fixed(1).pad_start(9) }

// Compares the two ways to divide a batch whose large systems all come first.
fn print_uneven(threads: teams.PoolSize) {
  systems = Frozen.of(batches.uneven.flat_map(part => copy part.random_systems().value))
  parts = batches.uneven.map(part => "{part.count}x{part.size}").join(" then ")
  Console.print("\nmilliseconds, for {parts}")
  by_loop = Setup { title: "a shared loop", threads, outer: threads, inner: threads }
  expected = time_solving(by_loop, systems).1
  for setup in [Setup { ..by_loop, title: "equal shares", sharing: :equal_shares }, by_loop] {
    (time, solutions) = time_solving(setup, systems)
    if solutions != expected { panic("the solutions depend on the sharing") }
    Console.print(setup.title.pad_end(34) + milliseconds(time))
  }
}

fn main() {
  threads = min(cores.count(), 255)
  forming.print_times(threads) catch teams.Failed(_) { panic("a probe has no failure of its own") }

  crowd = min(threads * threads, 255)
  setups = [
    Setup { title: "one thread", threads: 1, outer: 1, inner: 1 },
    Setup { title: "only the outer routine parallel", threads, outer: threads, inner: 1 },
    Setup { title: "only the inner ones parallel", threads, outer: 1, inner: threads },
    Setup { title: "both, on {crowd} threads", threads: crowd, outer: threads, inner: threads },
    Setup { title: "both, on a pool of {threads}", threads, outer: threads, inner: threads },
  ]

  inputs = batches.all.map(batch => batch.random_systems())
  expected = inputs.map(systems => time_solving(setups[0], systems).1)
  headings = batches.all.map(batch => "{batch.count}x{batch.size}".pad_start(9))
  Console.print("\n" + "milliseconds, for systems x rows".pad_end(34) + headings.join(""))
  for setup in setups {
    var line = setup.title.pad_end(34)
    for at, systems in inputs {
      (time, solutions) = time_solving(setup, systems)
      if solutions != expected[at] { panic("the solutions depend on the threads") }
      line.add(milliseconds(time))
    }

    Console.print(line)
  }

  print_uneven(threads)
}
