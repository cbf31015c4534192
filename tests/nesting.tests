// Teams that are asked for from inside another, and the threads that they can have.

import tasks
import teams { Caller, Failed, Member, Pool, Request }
import ../support/requests { exactly }
import ./helpers { run, serve }
import ./timetable { Plan, play }

type Nest =
  | report_size
  | fail_at(rank: Int)
  | each_asks(Request)  // Every member asks for a team, and reports its size, or 0 if refused.
  | first_asks(Request, Box<Nest>)
  | halves_ask(Request)
  | meet_then_ask(Request)

Nest is teams.Job {
  Value = Int
  Problem = Text

  fn run(self, edit member: Member<Nest>) -> Int {
    match self {
      :report_size => {
        member.barrier()
        member.size
      }
      :fail_at(rank) => {
        if member.rank == rank { fail Failed { problem: Text("singular") } }
        member.barrier()
        0
      }
      :each_asks(request) => size_granted(edit member, request)
      :first_asks(request, job) => {
        value = if member.rank == 0 { member.run(request, job.value)[0] } else { 0 }
        member.barrier()
        value
      }
      :halves_ask(request) =>
        member.split(member.rank % 2, (edit half) => size_granted(edit half, request))
      :meet_then_ask(request) => {
        _ = tasks.sleep(1s)  // The other team starts meanwhile.
        size = if member.rank == 0 { size_granted(edit member, request) } else { 0 }
        member.barrier()
        size
      }
    }
  }
}

fn size_granted(edit member: Member<Nest>, request: Request) -> Int {
  sizes = member.run(request, :report_size) catch :too_large | :deadlock { return 0 }
  expect sizes.all(size => size == sizes.size)
  sizes.size
}

with Pool = teams.new<Nest>(4)

test "a nested team is its requester and the idle threads" {
  expect run<Nest>(1, :each_asks(Request { preferred: 9 })) == [4]
  expect run<Nest>(1, :each_asks(Request { preferred: 2 })) == [2]
  expect run<Nest>(1, :each_asks(Request { preferred: 1 })) == [1]
  expect run<Nest>(4, :each_asks(Request { preferred: 4 })) == [1, 1, 1, 1]
}

test "a minimum that needs the ancestors' threads is refused" {
  expect run<Nest>(3, :each_asks(exactly(3))) == [0, 0, 0]
  expect run<Nest>(4, :each_asks(exactly(2))) == [0, 0, 0, 0]

  // A grandparent's threads count too.
  expect run<Nest>(2, :first_asks(exactly(2), Box.of(:each_asks(exactly(3))))) == [0, 0]
  expect run<Nest>(2, :first_asks(exactly(2), Box.of(:each_asks(exactly(2))))) == [2, 0]
}

test "members take turns with the spare threads" {
  expect simulate(only: [], () => run<Nest>(2, :each_asks(exactly(3)))) == [3, 3]
}

test "a subteam's ancestors include the rest of its team" {
  expect simulate(only: [], () => run<Nest>(3, :halves_ask(exactly(2)))) == [2, 2, 2]
  expect run<Nest>(3, :halves_ask(exactly(3))) == [0, 0, 0]
}

test "a nested team's failure passes up through its parent" {
  rank = each(0..3)
  simulate(only: [], () => {
    expect run<Nest>(2, :first_asks(exactly(3), Box.of(:fail_at(rank)))) fails Failed {
      problem: "singular",
    }

    expect run<Nest>(4, :report_size) == [4, 4, 4, 4]
  })
}

test "two teams that want each other's threads don't hang" {
  sizes = serve((caller: Caller<Nest>) => {
    tasks.map_index(2, _ => caller.run(exactly(2), :meet_then_ask(exactly(2)))[0])
  })

  expect sizes.sorted() == [0, 2]
}

test "a nested minimum can be too large on an idle pool, and be served on a busy one" {
  outer = Plan { at: 1s, size: 1, preferred: 4, nested: [Plan { size: 2 }] }
  expect play(4, [outer]) fails :too_large
  expect play(4, [Plan { size: 2, work: 5s }, outer]) == [(0, 2), (1, 2), (5, 2)]
}
