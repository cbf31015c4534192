// Which provider of a port a team's members use.

import teams { Caller, Member, Pool, Request }
import ./helpers { serve }

locked port Units = Scale { scale }

type Scale { factor: Int }

fn Scale.scale(self) -> Int { @factor }

type Measure = read_scale | nest_rescaled(size: Size)

Measure is teams.Job {
  Value = List<Int>
  Problem = ()

  fn run(self, edit member: Member<Measure>) -> List<Int> {
    match self {
      :read_scale => [Units.scale()]
      :nest_rescaled(size) => with Units = Scale { factor: 1000 } {
        member.run(Request { minimum: size, preferred: size }, :read_scale).flatten()
      }
    }
  }
}

with Units = Scale { factor: 1 }, Pool = teams.new<Measure>(4)

test "a `with` around a nested request reaches only rank 0" {
  serve((caller: Caller<Measure>) => {
    expect caller.run(Request { preferred: 1 }, :nest_rescaled(4)) == [[1000, 1, 1, 1]]
    expect caller.run(Request { preferred: 1 }, :nest_rescaled(1)) == [[1000]]
  })
}

test "a `with` around an outside request reaches no member" {
  values = serve((caller: Caller<Measure>) => with Units = Scale { factor: 1000 } {
    caller.run(Request { preferred: 2 }, :read_scale)
  })

  expect values == [[1], [1]]
}
