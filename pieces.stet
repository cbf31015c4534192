// A team's shared loops, as its members run them.

part of teams

pub type Count = loops.Count
pub type PieceSize = loops.PieceSize

// The indexes from `first` up to but not including `end`. A piece can ask for nested teams, but has
// no way to meet its own, whose other members are busy with pieces of their own.
pub unique type Piece<J: Job> {
  pub readonly first: Count,
  pub readonly end: Count,
  member: Member<J>,
}

// Runs a job on a nested team, just as `Member.run` does.
pub fn Piece.run(edit self, request: Request, take job: J) -> List<J.Value>
    fails Error | Failed<J.Problem> uses Pool, tasks {
  @member.run(request, job)
}

// Cuts the indexes from 0 up to `count` into consecutive pieces, and has the team run `body` once
// on each. Every member has to call it, with the same count and piece size. A member that's free
// takes the lowest piece that's left, and the loop returns when all of them have ended.
//
// If every member leaves out the piece size, the loop picks one from the count alone. That makes
// from 256 to 1,000 pieces, or one for each index if there aren't so many.
//
// If a piece fails, no more are handed out, and every member gets the failure of the lowest that
// failed. The team can still meet after that. A member that's canceled takes no more pieces, and
// breaks up the team as it would at a barrier.
pub fn Member.each_piece(
  edit self,
  count: Count,
  piece_size: PieceSize? = none,
  body: fn(edit Piece<J>) fails Error | Failed<J.Problem>,
) fails Error | Failed<J.Problem> uses Pool, tasks {
  _ = @run_loop(Plan.new(:plain, count, piece_size), (edit piece) => {
    body(edit piece)
    :done
  })
}

// A loop like `each_piece` that gives every member all the pieces' results, in order of piece.
pub fn Member.gather(
  edit self,
  count: Count,
  piece_size: PieceSize? = none,
  body: fn(edit Piece<J>) -> J.Value fails Error | Failed<J.Problem>,
) -> Frozen<List<J.Value>> fails Error | Failed<J.Problem> uses Pool, tasks {
  @results_of(Plan.new(:gathering, count, piece_size), body)
}

// A loop like `gather` that combines `start` with the first piece's result, that with the second's,
// and so on. The order never depends on the team, so even a sum of floats is the same on every run.
// Each member does that for itself, and is trusted to pass the same `start` and `combine`.
//
// A call that leaves out the piece size has to label `start`, as in `fold(count, start: 0, …)`.
pub fn Member.fold<J: Job, R: Owned>(
  edit self,
  count: Count,
  piece_size: PieceSize? = none,
  take start: R,
  combine: fn(take R, J.Value) -> R,
  body: fn(edit Piece<J>) -> J.Value fails Error | Failed<J.Problem>,
) -> R fails Error | Failed<J.Problem> uses Pool, tasks {
  results = @results_of(Plan.new(:folding, count, piece_size), body)
  var total = start
  for value in results.value { total = combine(total, value) }
  total
}

fn Member.results_of(
  edit self,
  plan: Plan,
  body: fn(edit Piece<J>) -> J.Value fails Error | Failed<J.Problem>,
) -> Frozen<List<J.Value>> fails Error | Failed<J.Problem> {
  :shared(results) = @run_loop(plan, (edit piece) => :returned(body(edit piece)))
    else panic("only a plain loop has no results")
  results
}

fn Member.run_loop(
  edit self,
  plan: Plan,
  body: fn(edit Piece<J>) -> Ending<J.Value, Failure<J>> fails Error | Failed<J.Problem>,
) -> Verdict<J.Value, Failure<J>> fails Error | Failed<J.Problem> {
  verdict = @attend_loop(plan, body)
  if verdict is :piece_failed(failure) { failure.value.raise() }
  verdict
}

// Runs pieces until there are no more for this member. One that's canceled doesn't hand in its
// last, since that may have returned with its work half done.
fn Member.run_pieces(
  edit self,
  plan: Plan,
  body: fn(edit Piece<J>) -> Ending<J.Value, Failure<J>> fails Error | Failed<J.Problem>,
  next_piece: fn(take Ended<J.Value, Failure<J>>?) -> Count?,
) {
  var piece = Piece<J> { first: 0, end: 0, member: @stand_in(@team, @rank) }
  var last: Ended<J.Value, Failure<J>>? = none
  while tasks.may_wait() and next_piece(last.take()) is some(number) {
    (piece.first, piece.end) = plan.range_of(number)
    ending =
      catching<J, Ending<J.Value, Failure<J>>>(() => body(edit piece), (take why) => :failed(why))
    last = Ended { number, ending }
  }

  @mailbox = piece.member.mailbox
}
