// Plays out programs of nested teams, and says when each team started.

import sim
import tasks
import teams { Caller, Member, Pool, Request }
import ./helpers { serve }

// A team that's asked for after a wait of `at`, and is left out if that takes over `patience`. If
// it `is_optional`, whoever asked for it carries on after a refusal. From rank `first_nester` on,
// its members each run one of the nested teams, from a subteam if it `is_split`. Or if it
// `is_loop`, each nested team is run from a piece. Then they all work.
pub data Plan {
  at: Duration = 0s,
  patience: Duration? = none,
  is_optional: Bool = false,
  size: Size,
  preferred: Size? = none,
  length: teams.Length? = none,
  nested: List<Plan> = [],
  first_nester: Size = 0,
  is_split: Bool = false,
  is_loop: Bool = false,
  work: Duration = 0s,
}

// A team that takes just as long as it declares.
pub fn honest(at: Duration, size: Size, length: Duration) -> Plan {
  Plan { at, size, length, work: length }
}

// What became of a team and then of its nested teams, in order of rank.
type Events = List<Event>
type Event = started(MonotonicTime, size: Int) | refused(teams.Error)

fn Plan.ask(self, run: fn(Request) -> List<Events> fails teams.Error | teams.Failed<()>) -> Events {
  _ = tasks.sleep(@at)
  request = Request { minimum: @size, preferred: @preferred else @size, length: @length }
  {
    patience = @patience else return run(request).flatten()
    tasks.limit_waits(patience, () => run(request).flatten()) catch :canceled { [] }
  } catch teams.Error(error) {
    if not @is_optional { fail error }
    [:refused(error)]
  }
}

fn nest(edit member: Member<Plan>, inner: Plan?) -> Events {
  plan = inner else return []
  plan.ask(request => member.run(request, plan))
}

pub Plan is teams.Job {
  Value = Events
  Problem = ()

  fn run(self, edit member: Member<Plan>) -> Events {
    var events = Events()
    if member.rank == 0 { events.push(:started(Clock.monotonic(), member.size)) }
    inner = @nested.get(member.rank - @first_nester)
    if @is_loop {
      pieces = member.gather(@nested.size, 1, (edit piece) => {
        plan = @nested[piece.first]
        plan.ask(request => piece.run(request, plan))
      })

      if member.rank == 0 { events += pieces.value.flatten() }
    } else if @is_split {
      events += member.split(member.rank % 2, (edit half) => nest(edit half, inner))
    } else {
      events += nest(edit member, inner)
    }

    _ = tasks.sleep(@work)
    events
  }
}

// What became of one outside team and all that's nested in it. A start is a second and a size.
data Report { starts: List<(Int, Int)> = [], refusals: List<teams.Error> = [] }

fn reports(pool_size: teams.PoolSize, plans: [Plan]) -> List<Report> {
  sim.set_max_delay(0ms)
  zero = Clock.monotonic()
  with Pool = teams.new<Plan>(pool_size) {
    serve((caller: Caller<Plan>) => tasks.map(plans, plan => {
      var report = Report {}
      for event in plan.ask(request => caller.run(request, plan)) {
        match event {
          :started(time, size) => report.starts.push(((time - zero).seconds(), size))
          :refused(error) => report.refusals.push(error)
        }
      }

      report
    }))
  }
}

// Returns the second in which each team started, and its size. Nested teams follow their parents.
pub fn play(pool_size: teams.PoolSize, plans: [Plan]) -> List<(Int, Int)> {
  reports(pool_size, plans).flat_map(report => report.starts)
}

// Returns the second in which each outside team started, and the first refusal of an optional team
// that's nested in it.
pub fn play_outside(pool_size: teams.PoolSize, plans: [Plan]) -> List<(Int, teams.Error?)> {
  reports(pool_size, plans).map(report => (report.starts[0].0, report.refusals.first()))
}

// Returns the second in which a team of `size` starts, if it's asked for after one second.
pub fn start_of(size: Size, pool_size: teams.PoolSize, others: List<Plan>) -> Int {
  play(pool_size, [Plan { at: 1s, size }] + others)[0].0
}
