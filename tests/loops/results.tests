// What loops return, and that it doesn't depend on the team.

import sim
import tasks
import teams { Failed, Member, Piece, Pool }
import ../../support/requests { exactly }
import ../helpers { Form, run }

// `delays` is how long each piece takes.
type Sums =
  | gather(count: Int, piece_size: Int)
  | fold(count: Int, piece_size: Int)
  | add(numbers: List<F64>, delays: List<Int>)
  | own_indexes(count: Int, piece_size: Int)
  | by_halves
  | nested(size: Size)
  | forms(List<Form>)
  | endless(Form)

fn index_sum(piece: Piece<Sums>) -> List<F64> {
  var sum = 0
  for index in piece.first..piece.end { sum += index }
  [F64(sum)]
}

fn fold_indexes(edit member: Member<Sums>, count: Int, piece_size: Int) -> F64 {
  member.fold(
    count,
    piece_size,
    0.0,
    (sum, part) => sum + part[0],
    (edit piece) => index_sum(piece),
  )
}

fn run_as(
  edit member: Member<Sums>,
  form: Form,
  count: Int,
  body: fn(Int) -> List<F64> fails Failed<Int>,
) {
  match form {
    :plain => member.each_piece(count, 1, (edit piece) => _ = body(piece.first))
    :gathering => _ = member.gather(count, 1, (edit piece) => body(piece.first))
    :folding => _ = member.fold(count, 1, 0, (total, _) => total, (edit piece) => body(piece.first))
  }
}

Sums is teams.Job {
  Value = List<F64>
  Problem = Int

  fn run(self, edit member: Member<Sums>) -> List<F64> {
    match self {
      :gather(count, piece_size) =>
        member.gather(count, piece_size, (edit piece) => index_sum(piece)).value.flatten()
      :fold(count, piece_size) => {
        start: List<F64> = [-1.0]
        member.fold(
          count,
          piece_size,
          start,
          (all, part) => all + part,
          (edit piece) => index_sum(piece),
        )
      }
      :add(numbers, delays) => [
        member.fold(
          numbers.size,
          1,
          0.0,
          (sum, part) => sum + part[0],
          (edit piece) => {
            _ = tasks.sleep(1s * delays[piece.first])
            [numbers[piece.first]]
          },
        ),
      ]
      :own_indexes(count, piece_size) => {
        var own = List<F64>()
        member.each_piece(count, piece_size, (edit piece) => {
          for index in piece.first..piece.end { own.push(F64(index)) }
        })

        own
      }
      :by_halves => {
        count = if member.rank % 2 == 0 { 100 } else { 10 }
        half_sum = member.split(member.rank % 2, (edit half) => fold_indexes(edit half, count, 3))
        [half_sum, fold_indexes(edit member, 5, 1)]
      }
      :nested(size) => member
        .gather(
          3,
          1,
          (edit piece) => piece.run(exactly(size), :gather(piece.end + 1, 2)).flatten(),
        ).value
        .flatten()
      :forms(forms) => {
        expect run_as(edit member, forms[member.rank], 2, _ => panic("a piece ran")) fails :mismatch
        []
      }
      :endless(form) => {
        expect run_as(edit member, form, Int.max_value(), number => {
          if number >= 3 { fail Failed { problem: number } }
          []
        }) fails Failed { problem: 3 }

        [fold_indexes(edit member, 5, 1)]
      }
    }
  }
}

fn expect_everywhere(size: Size, job: Sums, expected: List<F64>) {
  expect simulate(only: [], () => run<Sums>(size, job)) == List.filled(size, expected)
}

with Pool = teams.new<Sums>(4)

test "every member gathers all the results, in order of piece" {
  size = each(1..=4)
  expect_everywhere(size, :gather(10, 4), [6.0, 22.0, 17.0])
}

test "a piece size above the count gives one piece" {
  expect_everywhere(each(1..=4), :gather(10, each(1000, Int.max_value())), [45.0])
}

test "a count of 0 runs no piece, and gives no results or the starting value" {
  size = each(1..=4)
  expect run<Sums>(size, :own_indexes(0, 1)).flatten().is_empty()
  expect run<Sums>(size, :gather(0, 1)).flatten().is_empty()
  expect run<Sums>(size, :fold(0, 1)) == List.filled(size, [-1.0])
}

test "a fold begins with its starting value, and combines in order of piece" {
  expect_everywhere(each(1..=4), :fold(10, 4), [-1.0, 6.0, 22.0, 17.0])
}

test "a sum of floats is the same in a team of any size, whichever piece ends first" {
  sim.set_max_delay(0ms)
  size = each(1..=4)
  delays: List<Int> = [each(0..4), each(0..4), each(0..4), each(0..4)]
  expect run<Sums>(size, :add([1e16, 1.0, -1e16, 1.0], delays)) == List.filled(size, [1.0])
}

type Small = Int where 0 <= it <= 20
type TeamSize = Int where 1 <= it <= 4

test "the members' own variables see every index once between them" (
  size: TeamSize,
  count: Small,
  extra: Small,
) {
  seen = simulate(
    only: [],
    () => run<Sums>(size, :own_indexes(count, 1 + extra)).flatten().sorted_by(index => index),
  )
  expect seen == List.filled_by(count, index => F64(index))
}

test "each subteam has a loop of its own, and the whole team's still works" {
  expect simulate(only: [], () => run<Sums>(4, :by_halves))
    == [[4950.0, 10.0], [45.0, 10.0], [4950.0, 10.0], [45.0, 10.0]]
}

test "a team that's nested in a piece has loops of its own" {
  (outer, inner) = (each(1, 2), each(1, 2, 3))
  sums: List<List<F64>> = [[1.0], [1.0, 2.0], [1.0, 5.0]]
  expect_everywhere(outer, :nested(inner), sums.flat_map(own => List.filled(inner, own).flatten()))
}

test "no piece runs if members differ in form" {
  (usual, odd) = (each(Form.all), each(Form.all))
  if usual != odd {
    _ = simulate(only: [], () => run<Sums>(3, :forms([usual, usual, odd])))
  }
}

test "a loop with the largest count stops at its first failure, and leaves nothing to the next" {
  expect_everywhere(each(1, 3), :endless(each(Form.all)), [10.0])
}
