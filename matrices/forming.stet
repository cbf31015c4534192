// Times the pool's own operations, with jobs that do nothing.

import cores
import teams { Caller, Member, Pool, Request }
import ../support/requests { exactly }

type Probe =
  | nothing
  | form(size: Size, times: Int)
  | barriers(times: Int)
  | shares(times: Int)
  | splits(times: Int)
  | empty_loops(times: Int)
  | pieces(count: Int)
  | gathered_pieces(count: Int)

Probe is teams.Job {
  Value = ()
  Problem = ()

  // allow(may-not-terminate): a nested job is always `nothing`.
  fn run(self, edit member: Member<Probe>) -> () {
    match self {
      :nothing => {}
      :form(size, times) => for _ in 0..times { _ = member.run(exactly(size), :nothing) }
      :barriers(times) => for _ in 0..times { member.barrier() }
      :shares(times) => for _ in 0..times { _ = member.share(()) }
      :splits(times) => for _ in 0..times {
        member.split(member.rank % 2, (edit _part) => {})
      }
      :empty_loops(times) => for _ in 0..times {
        member.each_piece(0, 1, (edit _piece) => {})
      }
      :pieces(count) => member.each_piece(count, 1, (edit _piece) => {})
      :gathered_pieces(count) => _ = member.gather(count, 1, (edit _piece) => ())
    }
  }
}

// Returns the microseconds for each of `times` repeats, from the middle of five runs.
fn micros_each<E>(times: Int, repeat: fn(Int) fails E) -> F64 fails E {
  runs = List.filled_by(5, _ => {
    start = Clock.monotonic()
    repeat(times)
    (Clock.monotonic() - start).micros()
  })

  F64(runs.sorted()[2]) / F64(times)
}

fn print_row<E>(title: Str, sizes: [Size], times: Int, repeat: fn(Size, Int) fails E) fails E {
  cells = sizes.map(size => micros_each(times, n => repeat(size, n)).to_fixed(2).pad_start(9))
  Console.print(title.pad_end(34) + cells.join(""))
}

pub fn print_times(threads: teams.PoolSize) {
  var sizes: List<Size> = [1, min(2, threads), threads]
  sizes.dedup()
  Console.print(
    "microseconds, for a team of".pad_end(34) + sizes.map(size => "{size}".pad_start(9)).join("")
  )
  with Pool = teams.new<Probe>(threads) {
    teams.serve(
      count => cores.each(count, teams.work<Probe>),
      (caller: Caller<Probe>) => {
        print_row(
          "form and end a nested team",
          sizes,
          20_000,
          (size, n) => _ = caller.run(exactly(1), :form(size, n)),
        )
        print_row("the same from outside the pool", sizes, 2000, (size, n) => {
          for _ in 0..n { _ = caller.run(exactly(size), :nothing) }
        })

        print_row(
          "barrier",
          sizes,
          20_000,
          (size, n) => _ = caller.run(exactly(size), :barriers(n)),
        )
        print_row("share", sizes, 20_000, (size, n) => _ = caller.run(exactly(size), :shares(n)))
        print_row(
          "split in two",
          sizes,
          20_000,
          (size, n) => _ = caller.run(exactly(size), :splits(n)),
        )
        print_row(
          "an empty loop",
          sizes,
          20_000,
          (size, n) => _ = caller.run(exactly(size), :empty_loops(n)),
        )
        print_row(
          "each further piece",
          sizes,
          200_000,
          (size, n) => _ = caller.run(exactly(size), :pieces(n)),
        )
        print_row(
          "the same in a gathering loop",
          sizes,
          200_000,
          (size, n) => _ = caller.run(exactly(size), :gathered_pieces(n)),
        )
      },
    )
  }

  print_row("cores.each, with no pool", sizes, 200, (size, n) => {
    for _ in 0..n {
      cores.each(size, _ => {})
    }
  })
}
