import cores
import teams { Caller, Pool, Request }

test "a series forms the teams that it's asked for, and at most one more nest of them" {
  threads = each(1, 2, 5)
  with Pool = teams.new<Drill>(threads) {
    values = teams.serve(
      count => cores.each(count, teams.work<Drill>),
      (caller: Caller<Drill>) => caller.run(Request { preferred: 1 }, :series(12, threads - 1)),
    )

    expect 12 <= values[0].formed < 12 + max_depth
  }
}
