// What the tests of the whole package share. timetable.tests has a player for those about timing.

import cores
import teams { Caller, Failed, Job }
import ../support/requests { exactly }

// The three calls that share out a loop.
pub type Form = plain | gathering | folding

// Runs the pool as a program would.
pub fn serve<J: Job, R: Owned, E>(body: concurrent fn(Caller<J>) -> R fails E) -> R fails E {
  teams.serve(count => cores.each(count, teams.work<J>), body)
}

// Serves the pool for one team of just this size, and returns its members' values.
pub fn run<J: Job>(size: Size, job: J) -> List<J.Value> fails teams.Error | Failed<J.Problem> {
  serve((caller: Caller<J>) => caller.run(exactly(size), job))
}

// The same for members that all have to return one value.
pub fn agreed<J: Job of Equal>(size: Size, job: J) -> J.Value
    fails teams.Error | Failed<J.Problem> {
  values = run(size, job)
  expect values == List.filled(size, values[0])
  values[0]
}
