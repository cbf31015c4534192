// Loops that are given no piece size, and pick their own.

import sim
import tasks
import teams { Failed, Member, Piece, Pool }
import ../helpers { Form, agreed, run }

// Every piece and every member returns a list of numbers.
type Picking =
  | squares(count: Int)
  | index_sum(count: Int)
  | index_count(count: Int)
  | own_indexes(count: Int)
  | firsts(count: Int)
  | uneven
  | failing
  | by_halves
  | disagreeing(Form)

fn sum_over(piece: Piece<Picking>, term: fn(Int) -> Int) -> Int {
  var sum = 0
  for index in piece.first..piece.end { sum += term(index) }
  sum
}

// Adds a piece's result to a tally, which is a sum and then a number of pieces.
fn add_piece(take tally: List<Int>, part: List<Int>) -> List<Int> {
  [tally[0] + part[0], tally[1] + 1]
}

const no_pieces: List<Int> = [0, 0]

fn index_sum(edit piece: Piece<Picking>) -> List<Int> { [sum_over(piece, index => index)] }

fn must_not_run(edit _piece: Piece<Picking>) -> List<Int> { panic("a piece ran") }

// Rank 2 gives the very size that the others' loop picks.
fn disagree(edit member: Member<Picking>, form: Form) {
  match (form, member.rank) {
    (:plain, 2) => member.each_piece(5, 1, (edit piece) => _ = must_not_run(edit piece))
    (:plain, _) => member.each_piece(5, (edit piece) => _ = must_not_run(edit piece))
    (:gathering, 2) => _ = member.gather(5, 1, must_not_run)
    (:gathering, _) => _ = member.gather(5, must_not_run)
    (:folding, 2) => _ = member.fold(5, 1, no_pieces, add_piece, must_not_run)
    (:folding, _) => _ = member.fold(5, start: no_pieces, add_piece, must_not_run)
  }
}

Picking is teams.Job {
  Value = List<Int>
  Problem = Int

  fn run(self, edit member: Member<Picking>) -> List<Int> {
    match self {
      :squares(count) =>
        member.gather(count, (edit piece) => [sum_over(piece, at => at * at)]).value.flatten()
      :index_sum(count) => member.fold(count, start: no_pieces, add_piece, index_sum)
      :index_count(count) =>
        member.fold(count, start: no_pieces, add_piece, (edit piece) => [piece.end - piece.first])
      :own_indexes(count) => {
        var own = List<Int>()
        member.each_piece(count, (edit piece) => {
          expect piece.first < piece.end
          for index in piece.first..piece.end { own.push(index) }
        })

        own
      }
      :firsts(count) => member.gather(count, (edit piece) => [piece.first]).value.flatten()
      :uneven => {
        start = Clock.monotonic()
        member.each_piece(1000, (edit piece) => {
          for index in piece.first..piece.end { _ = tasks.sleep(1ms * index) }
        })

        [(Clock.monotonic() - start).ms()]
      }
      :failing => {
        expect member.each_piece(10_000, (edit piece) => {
          for index in piece.first..piece.end {
            if index is 4321 | 9000 { fail Failed { problem: index } }
          }
        }) fails Failed { problem: 4321 }

        member.barrier()
        []
      }
      :by_halves => if member.rank % 2 == 0 {
        member.split(0, (edit half) => half.fold(10_000, start: no_pieces, add_piece, index_sum))
      } else {
        member.split(1, (edit half) => half.fold(10, 3, no_pieces, add_piece, index_sum))
      }
      :disagreeing(form) => {
        expect disagree(edit member, form) fails :mismatch
        []
      }
    }
  }
}

with Pool = teams.new<Picking>(4)

test "each index of a small count is a piece" {
  size = each(1..=4)
  expect simulate(only: [], () => agreed<Picking>(size, :squares(5))) == [0, 1, 4, 9, 16]
}

test "with no piece size and a count of 0, no piece runs" {
  size = each(1..=4)
  expect agreed<Picking>(size, :own_indexes(0)).is_empty()
  expect agreed<Picking>(size, :squares(0)).is_empty()
  expect agreed<Picking>(size, :index_sum(0)) == no_pieces
}

test "a large count makes at least eight pieces for each member, and at most 1,000" {
  tally = agreed<Picking>(4, :index_sum(1_000_000))
  expect tally[0] == 499_999_500_000 and 32 <= tally[1] <= 1000
}

test "the largest team gets at least 256 pieces" with Pool = teams.new<Picking>(255) {
  tally = agreed<Picking>(255, :index_sum(1_000_000))
  expect tally[0] == 499_999_500_000 and 256 <= tally[1] <= 1000
}

test "the largest count makes at most 1,000 pieces" {
  tally = agreed<Picking>(2, :index_count(9_223_372_036_854_775_807))
  expect tally[0] == 9_223_372_036_854_775_807 and 16 <= tally[1] <= 1000
}

test "a plain loop that picks its piece size runs every index once" {
  count = each(1, 511, 512, 513, 10_000)
  expect run<Picking>(each(1..=4), :own_indexes(count)).flatten().sorted()
    == List.filled_by(count, index => index)
}

test "a team of any size gets the same pieces" {
  count = each(9, 100, 1000, 1_000_003, Int.max_value())
  expect agreed<Picking>(each(2..=4), :firsts(count)) == agreed<Picking>(1, :firsts(count))
}

test "uneven work evens out, where equal shares would take over 218 s" {
  sim.set_max_delay(0ms)
  expect 499_500 / 4 <= agreed<Picking>(4, :uneven)[0] <= 150_000
}

test "every member gets the lowest index that fails, and a barrier then succeeds" {
  _ = simulate(only: [], () => run<Picking>(4, :failing))
}

test "one subteam can leave the piece size out while another gives one" {
  expect simulate(only: [], () => run<Picking>(4, :by_halves)).map(tally => tally[0])
    == [49_995_000, 45, 49_995_000, 45]
}

test "no piece runs if only some members give a piece size" {
  form = each(Form.all)
  _ = simulate(only: [], () => run<Picking>(3, :disagreeing(form)))
}
