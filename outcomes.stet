// A failure can't pass from one thread to another as it is. So it's caught where a job or a piece
// has run, sent as a value, and raised again where it's wanted.

part of teams

// How a job or a piece failed: with the job's own problem, or with one of the pool's errors.
type Failure<J: Job> = problem(J.Problem) | error(Error)

// Runs `work`, or else returns what `on_failure` makes of its failure.
fn catching<J: Job, R: Owned>(
  work: fn() -> R fails Error | Failed<J.Problem>,
  on_failure: fn(take Failure<J>) -> R,
) -> R {
  work() catch failure {
    on_failure(match take failure {
      Error(error) => :error(error)
      Failed(failed) => :problem(failed.problem)
    })
  }
}

fn Failure.raise(take self) -> never fails Error | Failed<J.Problem> {
  match take self {
    :problem(problem) => fail Failed { problem }
    :error(error) => fail error
  }
}

// How one member's run of the job ended.
type Outcome<J: Job> = returned(J.Value) | failed(Failure<J>)

// Returns the members' values, or fails as the lowest rank that failed did. A member that was only
// stranded by another's failure doesn't hide that failure.
fn values_of<J: Job>(take outcomes: List<Outcome<J>>) -> List<J.Value>
    fails Error | Failed<J.Problem> {
  var values = List<J.Value>()
  size = outcomes.size
  values.reserve(size)
  for outcome in take outcomes {
    match take outcome {
      :returned(value) => values.push(value)
      :failed(:error(:member_left)) => {}
      :failed(failure) => failure.raise()
    }
  }

  if values.size < size { fail Error.member_left }
  values
}
