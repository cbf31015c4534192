// Plays out programs of nested teams, and says when each team started.

import sim
import tasks
import teams { Caller, Member, Pool, Request }
import ./helpers { serve }

// A team that's asked for after a wait of `at`, and is left out if that takes over `patience`. From
// rank `first_nester` on, its members each run one of the nested teams, from a subteam if it
// `is_split`. Or if it `is_loop`, each nested team is run from a piece. Then they all work.
pub data Plan {
  at: Duration = 0s,
  patience: Duration? = none,
  size: Size,
  preferred: Size? = none,
  length: teams.Length? = none,
  nested: List<Plan> = [],
  first_nester: Size = 0,
  is_split: Bool = false,
  is_loop: Bool = false,
  work: Duration = 0s,
}

// When a team started, and how many members it had.
type Starts = List<(MonotonicTime, Int)>

fn Plan.ask(self, run: fn(Request) -> List<Starts> fails teams.Error | teams.Failed<()>) -> Starts {
  _ = tasks.sleep(@at)
  request = Request { minimum: @size, preferred: @preferred else @size, length: @length }
  patience = @patience else return run(request).flatten()
  tasks.limit_waits(patience, () => run(request).flatten()) catch :canceled { [] }
}

fn nest(edit member: Member<Plan>, inner: Plan?) -> Starts {
  plan = inner else return []
  plan.ask(request => member.run(request, plan))
}

pub Plan is teams.Job {
  Value = Starts
  Problem = ()

  fn run(self, edit member: Member<Plan>) -> Starts {
    var starts: Starts = if member.rank == 0 { [(Clock.monotonic(), member.size)] } else { [] }
    inner = @nested.get(member.rank - @first_nester)
    if @is_loop {
      pieces = member.gather(@nested.size, 1, (edit piece) => {
        plan = @nested[piece.first]
        plan.ask(request => piece.run(request, plan))
      })

      if member.rank == 0 { starts += pieces.value.flatten() }
    } else if @is_split {
      starts += member.split(member.rank % 2, (edit half) => nest(edit half, inner))
    } else {
      starts += nest(edit member, inner)
    }

    _ = tasks.sleep(@work)
    starts
  }
}

// Returns the second in which each team started, and its size. Nested teams follow their parents.
pub fn play(pool_size: teams.PoolSize, plans: [Plan]) -> List<(Int, Int)> {
  sim.set_max_delay(0ms)
  zero = Clock.monotonic()
  with Pool = teams.new<Plan>(pool_size) {
    serve(
      (caller: Caller<Plan>) => tasks.map(
        plans,
        plan => plan.ask(request => caller.run(request, plan)),
      )
    )
      .flatten()
      .map(((began, size)) => ((began - zero).seconds(), size))
  }
}

// Returns the second in which a team of `size` starts, if it's asked for after one second.
pub fn start_of(size: Size, pool_size: teams.PoolSize, others: List<Plan>) -> Int {
  play(pool_size, [Plan { at: 1s, size }] + others)[0].0
}
