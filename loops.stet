// Hands out the pieces of a shared loop, and keeps what came of them. It's plain data, and doesn't
// know who runs a piece, so a loop's answer can't depend on that.

part loop_terms

pub type Count = Int where it >= 0
pub type PieceSize = Int where it >= 1
pub type Form = plain | gathering | folding

// What all of a team's members have to agree on, which includes whether they gave a piece size.
pub data Plan { form: Form, is_size_picked: Bool = false, count: Count, piece_size: PieceSize }

// This many pieces even out the work of any team.
const enough_pieces = 256

// Picks a piece size if none is given. A small team could do with fewer pieces, but the size
// mustn't depend on the team, or the loop's answer would too.
pub fn Plan.new(form: Form, count: Count, given_size: PieceSize?) -> Plan {
  claim never panics
  claim result.form == form and result.count == count
  claim result.is_size_picked == (given_size is none)
  claim match given_size {
    some(size) => result.piece_size == size
    none => min(count, 256) <= result.piece_count() <= 1000
      and if count < 256 { result.piece_size == 1 }
  }

  piece_size = given_size else max(1, count / enough_pieces)
  Plan { form, is_size_picked: given_size is none, count, piece_size }
}

pub fn Plan.piece_count(self) -> Count { @count.ceil_div(@piece_size) }

// Returns a piece's first index, and the one after its last. Pieces are numbered from 0.
pub fn Plan.range_of(self, number: Count) -> (Count, Count) {
  require number * @piece_size < @count
  claim never panics
  claim result.0 == number * @piece_size and result.1 == min(result.0 + @piece_size, @count)

  first = number * @piece_size
  (first, first + min(@piece_size, @count - first))
}

// Each index below the count is in just one piece, and no other index is in any.
pub proof fn pieces_cover_the_indexes(plan: Plan, index: Count, number: Count) {
  claim if index < plan.count { index / plan.piece_size < plan.piece_count() }
  claim if number < plan.piece_count() {
    number * plan.piece_size < plan.count
      and (plan.range_of(number).0 <= index < plan.range_of(number).1)
        == (index < plan.count and number == index / plan.piece_size)
  }
}

// A picked size never leaves a member with one piece that's over an eighth of its equal share, in
// a team of up to 32, unless that's a single index.
pub proof fn picked_pieces_are_small(form: Form, count: Count, members: Size) {
  require 1 <= members <= 32

  spec size = Plan.new(form, count, none).piece_size

  claim size == 1 or 8 * members * size <= count
}

// How a piece ended. Those of a plain loop are just `done`.
pub type Ending<Value: Owned, Failure: Owned> = done | returned(Value) | failed(Failure)

pub data Ended<Value: Owned, Failure: Owned> { number: Count, ending: Ending<Value, Failure> }

// How a whole loop ended. The results are in order of piece.
pub type Conclusion<Value: Owned, Failure: Owned> = done | gathered(List<Value>) | failed(Failure)

// `results` has a place for each piece that has been taken, unless the loop is plain. `failure` is
// the lowest piece that has failed.
pub type Loop<Value: Owned, Failure: Owned> {
  keeps_results: Bool,
  piece_count: Count,
  taken: Count = 0,
  ended: Count = 0,
  results: List<Value?> = [],
  failure: (Count, Failure)? = none,
}
  claim @taken <= @piece_count
  // A plain loop's memory doesn't grow.
  claim @results.size == if @keeps_results { @taken } else { 0 }

pub fn Loop.new(plan: Plan) -> Loop<Value, Failure> {
  claim result.keeps_results == (plan.form is :gathering | :folding)
  claim result.piece_count == plan.piece_count() and result.taken == 0

  Loop { keeps_results: plan.form != :plain, piece_count: plan.piece_count() }
}

// Takes back the piece that a member has just run, if any, and returns the number of its next.
pub fn Loop.next_piece(edit self, take last: Ended<Value, Failure>?) -> Count? {
  claim @follows(old self, old last, result)

  if take last is some(ended) { @record(ended) }
  if @failure is not none or @taken == @piece_count { return none }
  if @keeps_results { @results.push(none) }
  @taken += 1
  @taken - 1
}

fn Loop.record(edit self, take ended: Ended<Value, Failure>) {
  Ended { number, ending } = take ended
  @ended += 1
  match take ending {
    :done => {}
    :returned(value) => @results[number] = value
    :failed(failure) => if @failure is not some((lowest, _)) or number < lowest {
      @failure = (number, failure)
    }
  }
}

// Pieces are taken in order, so every one below the lowest that failed has run, and succeeded.
pub fn Loop.conclude(take self) -> Conclusion<Value, Failure> {
  claim (old self).comes_to(result)

  if @ended != @taken { panic("a loop ended while a piece was under way") }
  if take @failure is some((_, failure)) { return :failed(failure) }
  if @taken != @piece_count { panic("a loop ended with a piece that nobody had taken") }
  if not @keeps_results { return :done }

  var values = List<Value>()
  values.reserve(@results.size)
  for slot in take @results {
    values.push(slot else panic("each piece has returned a result"))
  }

  :gathered(values)
}
