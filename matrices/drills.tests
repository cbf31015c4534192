import cores
import teams { Caller, Pool }

test "a series forms the teams that it's asked for, and at most one more nest of them" {
  threads = each(1, 2, 5)
  with Pool = teams.new<Routine>(threads) {
    bands = teams.serve(
      count => cores.each(count, teams.work<Routine>),
      (caller: Caller<Routine>) => caller.run(
        Request { preferred: 1 },
        :drill(:series(12, threads - 1)),
      ),
    )

    expect 12 <= bands[0].first_row < 12 + max_depth
  }
}
