// Teams that are asked for from outside: their sizes, ranks, values and failures.

import tasks
import teams { Caller, Failed, Member, Pool, Request }
import ./helpers { serve }

locked port Load = Gauge { enter, exit, peak }

type Gauge { working: Int = 0, most: Int = 0 }

fn Gauge.enter(edit self) {
  @working += 1
  @most = max(@most, @working)
}

fn Gauge.exit(edit self) { @working -= 1 }
fn Gauge.peak(self) -> Int { @most }

type Roll = call | fail_from(Int)

Roll is teams.Job {
  Value = (Int, Int)
  Problem = Int

  fn run(self, edit member: Member<Roll>) -> (Int, Int) {
    Load.enter()
    _ = tasks.sleep(1ms * (member.size - member.rank))
    Load.exit()
    if self is :fail_from(rank) and member.rank >= rank {
      fail Failed { problem: Int(member.rank) }
    }

    (member.rank, member.size)
  }
}

fn roll_of(size: Int) -> List<(Int, Int)> { List.filled_by(size, rank => (rank, size)) }

with Load = Gauge {}

test "a team's ranks are consecutive, and its values come back in their order" {
  size = each(1, 2, 5, 255)
  preferred = each(1, 3, 1000)
  with Pool = teams.new<Roll>(size) {
    values = serve((caller: Caller<Roll>) => caller.run(Request { preferred }, :call))
    expect values == roll_of(min(size, preferred))
  }
}

test "a minimum above the pool's size is refused" {
  with Pool = teams.new<Roll>(2) {
    serve((caller: Caller<Roll>) => {
      expect caller.run(Request { minimum: 3, preferred: 3 }, :call) fails :too_large
    })
  }
}

test "a job's failure reaches its caller, and the threads come back" {
  with Pool = teams.new<Roll>(3) {
    serve((caller: Caller<Roll>) => {
      everyone = Request { minimum: 3, preferred: 3 }
      expect caller.run(everyone, :fail_from(1)) fails Failed { problem: 1 }
      expect caller.run(everyone, :call) == roll_of(3)
    })
  }
}

test "a pool can be served again, even after its body failed" {
  with Pool = teams.new<Roll>(2) {
    request = Request { preferred: 2 }
    expect serve((caller: Caller<Roll>) => caller.run(request, :fail_from(0))) fails Failed { .. }
    expect serve((caller: Caller<Roll>) => caller.run(request, :call)) == roll_of(2)
  }
}

test "callers that ask at the same time never overfill the pool" {
  requests = [(1, 1), (2, 3), (3, 3), (1, 3), (2, 2)]
  with Pool = teams.new<Roll>(3) {
    simulate(only: [], () => serve((caller: Caller<Roll>) => {
      tasks.each_index(requests.size, at => {
        (minimum, preferred) = requests[at]
        values = caller.run(Request { minimum, preferred }, :call)
        expect minimum <= values.size <= preferred and values == roll_of(values.size)
      })
    }))
  }

  expect Load.peak() <= 3
}
