// Stands in for a library's other routines: teams that do a little uneven work between meetings.

import random
import teams { Failed, Member }
import ../support/requests { exactly }

const max_depth = 3
const rounds = 4

// About how many of `compute`'s steps take a microsecond.
const steps_per_micro = 520

// `spare` is the threads that a team and its ancestors leave.
pub type Drill =
  | series(teams: Int, spare: Size)
  | team(seed: Int, depth: Int, spare: Size)
  | chore(micros: Int)

// What a member shares or returns. `formed` is how many teams it asked for, with those that they
// asked for.
pub data Progress { rank: Int, results: List<F64> = [], formed: Int = 0 }

pub Drill is teams.Job {
  Value = Progress
  Problem = ()

  // allow(may-not-terminate): the depth goes up to `max_depth`.
  fn run(self, edit member: Member<Drill>) -> Progress {
    var formed = 0
    match self {
      :series(count, spare) => {
        var rng = random.new(count)
        while formed < count { formed += nest(edit member, edit rng, 1, spare) }
      }
      :team(seed, depth, spare) => {
        // The members agree on what they draw from `plan`.
        var plan = random.new(seed), own = random.new(seed + 1 + member.rank)
        for round in 0..rounds { work_and_meet(edit member, edit own, round) }
        if plan.below(10) == 0 {
          member.split(member.rank % 2, (edit half) => work_and_meet(edit half, edit own, 1))
        }

        if depth < max_depth and spare > 0 and plan.below(member.size) == member.rank {
          formed += nest(edit member, edit own, depth + 1, spare)
        }
      }
      :chore(micros) => {
        if compute(micros) < 0.0 { panic("the work was wrong") }
        member.barrier()
      }
    }

    Progress { rank: member.rank, formed }
  }
}

fn nest(edit member: Member<Drill>, edit rng: random.Rng, depth: Int, spare: Size) -> Int
    fails teams.Error | Failed<()> {
  lent = if spare == 0 { 0 } else { 1 + rng.below(spare) }
  drill = Drill.team(rng.below(1 << 60), depth, spare - lent)
  1 + member.run(exactly(lent + 1), drill).sum(progress => progress.formed)
}

// Even rounds end with a barrier, and odd ones with a share.
fn work_and_meet(edit member: Member<Drill>, edit rng: random.Rng, round: Int) {
  value = compute(1 + rng.below(50))
  if value < 0.0 { panic("the work was wrong") }
  if round % 2 == 0 { return member.barrier() }
  for rank, progress in member.share(Progress { rank: member.rank, results: [value] }).value {
    if progress.rank != rank or progress.results[0] < 0.0 { panic("a share was wrong") }
  }
}

fn compute(micros: Int) -> F64 {
  var value = F64(micros)
  for _ in 0..micros * steps_per_micro { value = value * 0.999 + 0.5 }
  value
}
