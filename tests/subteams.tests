// Splitting a team by color.

import teams { Failed, Member, Pool }
import ./helpers { run }

type Split = by_color(List<Int>) | halve | twice | one_fails

Split is teams.Job {
  Value = List<Int>
  Problem = Text

  fn run(self, edit member: Member<Split>) -> List<Int> {
    rank = member.rank
    match self {
      :by_color(colors) => member.split(colors[rank], (edit part) => roster(edit part, rank))
      :halve => sizes_on_the_way_down(edit member)
      :twice => {
        row = member.split(rank / 2, (edit part) => roster(edit part, rank))
        row + member.split(rank % 2, (edit part) => roster(edit part, rank))
      }
      :one_fails => member.split(rank % 2, (edit part) => {
        if rank == 3 { fail Failed { problem: Text("singular") } }
        roster(edit part, rank)
      })
    }
  }
}

// Returns the ranks that a subteam's members have in the whole team, in order of their new ranks.
fn roster(edit part: Member<Split>, outer_rank: Int) -> List<Int> {
  part.barrier()
  ranks = part.share([outer_rank]).value.flatten()
  expect ranks.size == part.size and ranks[part.rank] == outer_rank
  ranks
}

fn sizes_on_the_way_down(edit member: Member<Split>) -> List<Int> {
  size = member.size
  if size == 1 { return [1] }
  below =
    member.split(Int(member.rank >= size / 2), (edit half) => sizes_on_the_way_down(edit half))
  member.barrier()
  [size] + below
}

with Pool = teams.new<Split>(8)

type Color = Int where -1 <= it <= 2
type Colors = List<Color> where 1 <= it.size <= 8

test "a subteam is those that chose one color, in order" (chosen: Colors) {
  colors = chosen.map(color => Int(color))
  ranks = List.filled_by(colors.size, rank => rank)
  expect run<Split>(colors.size, :by_color(colors))
    == colors.map(color => ranks.filter(rank => colors[rank] == color))
}

test "subteams split again, and their parents' barriers still work" {
  expect simulate(only: [], () => run<Split>(5, :halve))
    == [[5, 2, 1], [5, 2, 1], [5, 3, 1], [5, 3, 2, 1], [5, 3, 2, 1]]
}

test "a team splits into rows, and then into columns" {
  expect simulate(only: [], () => run<Split>(4, :twice))
    == [[0, 1, 0, 2], [0, 1, 1, 3], [2, 3, 0, 2], [2, 3, 1, 3]]
}

test "a failure in a subteam reaches the caller" {
  simulate(only: [], () => {
    expect run<Split>(4, :one_fails) fails Failed { problem: "singular" }
  })
}
