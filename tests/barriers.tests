// A team's barriers and shares, and how they fail.

import sim
import tasks
import teams { Caller, Failed, Member, Pool }
import ../support/requests { exactly }
import ./helpers { serve }

// Counts arrivals at each of a team's rounds, without the package's help.
locked port Arrivals = Counts { add, count }

type Counts { by_round: Map<(Int, Int), Int> = Map() }

fn Counts.add(edit self, team: Int, round: Int) { @by_round.increment((team, round)) }
fn Counts.count(self, team: Int, round: Int) -> Int { @by_round.get((team, round)) else 0 }

type Drill =
  | march(team: Int, rounds: Int)
  | straggle(rounds: Int)
  | swap_values
  | one_returns(rank: Int)
  | one_fails(rank: Int)
  | one_shares(rank: Int)

Drill is teams.Job {
  Value = Int
  Problem = Text

  fn run(self, edit member: Member<Drill>) -> Int {
    match self {
      :march(team, rounds) => for round in 0..rounds {
        Arrivals.add(team, round)
        member.barrier()
        expect Arrivals.count(team, round) == member.size
      }
      :straggle(rounds) => for round in 0..rounds {
        if round % 100 == 97 + member.rank { _ = tasks.sleep(1s) }
        expect member.share(round + member.rank).value
          == List.filled_by(member.size, rank => round + rank)
      }
      :swap_values => for round in 0..3 {
        values = member.share(10 * member.rank + round)
        expect values.value == List.filled_by(member.size, rank => 10 * rank + round)
        member.barrier()
      }
      :one_returns(rank) => if member.rank != rank {
        expect member.barrier() fails :member_left
        _ = member.share(0)
      }
      :one_fails(rank) => {
        member.barrier()
        if member.rank == rank { fail Failed { problem: Text("singular") } }
        member.barrier()
      }
      :one_shares(rank) => if member.rank == rank {
        expect member.share(0) fails :mismatch
      } else {
        member.barrier()
      }
    }

    member.rank
  }
}

with Arrivals = Counts {}, Pool = teams.new<Drill>(5)

test "nobody passes a barrier early, and teams don't share theirs" {
  sizes = [2, 3, 1]
  simulate(only: [], () => serve((caller: Caller<Drill>) => {
    tasks.each_index(3, team => _ = caller.run(exactly(sizes[team]), :march(team, 3 + team)))
  }))
}

test "every member gets the shared values in order of rank" {
  size = each(1, 2, 5)
  values = simulate(
    only: [],
    () => serve((caller: Caller<Drill>) => caller.run(exactly(size), :swap_values)),
  )
  expect values.size == size
}

test "members stay in step through enough short waits that they begin to spin" {
  sim.set_max_delay(0ms)
  expect serve((caller: Caller<Drill>) => caller.run(exactly(3), :straggle(300))) == [0, 1, 2]
}

test "a member that returns early doesn't leave the others waiting" {
  rank = each(0..3)
  simulate(only: [], () => serve((caller: Caller<Drill>) => {
    expect caller.run(exactly(3), :one_returns(rank)) fails :member_left
    expect caller.run(exactly(5), :swap_values) == [0, 1, 2, 3, 4]
  }))
}

test "the caller hears of the failure that broke a barrier" {
  rank = each(0..3)
  simulate(only: [], () => serve((caller: Caller<Drill>) => {
    expect caller.run(exactly(3), :one_fails(rank)) fails Failed { problem: "singular" }
  }))
}

test "members that make different calls all fail" {
  rank = each(0..3)
  simulate(only: [], () => serve((caller: Caller<Drill>) => {
    expect caller.run(exactly(3), :one_shares(rank)) fails :mismatch
  }))
}
