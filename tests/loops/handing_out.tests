// Plays out plain loops, and says when each piece started and what each member got.

import sim
import tasks
import teams { Caller, Failed, Member, Piece, Pool }
import ../../support/requests { exactly }
import ../helpers { serve }

// A piece works for `time`. Then it runs a nested team that works for 5 s, if it `nests` one of
// that size, and then it fails, if it has a `problem`.
data Work { time: Duration = 0s, nests: Size? = none, problem: Text? = none }

// What the last rank does, where the others just call the loop.
type Quirk =
  | other_count
  | other_piece_size
  | barrier
  | share
  | split
  | returns
  | late
  | deadline(Duration)

type Script = report(pieces: List<Work>, Quirk?) | pass_on(pieces: List<Work>) | nested

locked port Journal = Entries { note, all }

type Entries { zero: MonotonicTime, lines: List<Text> = [] }

fn Entries.note(edit self, what: Text) {
  @lines.push("{what} at {(Clock.monotonic() - @zero).seconds()}")
}

fn Entries.all(self) -> List<Text> { @lines.sorted() }

fn work_on(edit piece: Piece<Script>, pieces: [Work]) {
  Journal.note("piece {piece.first}")
  work = pieces[piece.first]
  _ = tasks.sleep(work.time)
  if work.nests is some(size) { _ = piece.run(exactly(size), :nested) }
  if work.problem is some(problem) { fail Failed { problem } }
}

fn run_loop(edit member: Member<Script>, pieces: [Work], quirk: Quirk?) {
  match quirk {
    none => member.each_piece(pieces.size, 1, (edit piece) => work_on(edit piece, pieces))
    some(:other_count) =>
      member.each_piece(pieces.size + 1, 1, (edit piece) => work_on(edit piece, pieces))
    some(:other_piece_size) =>
      member.each_piece(pieces.size, 2, (edit piece) => work_on(edit piece, pieces))
    some(:barrier) => member.barrier()
    some(:share) => _ = member.share("")
    some(:split) => member.split(0, (edit _) => {})
    some(:returns) => {}
    some(:late) => {
      _ = tasks.sleep(7s)
      run_loop(edit member, pieces, none)
    }
    some(:deadline(limit)) => tasks.limit_waits(limit, () => run_loop(edit member, pieces, none))
  }
}

fn outcome_of(call: fn() fails teams.Error | Failed<Text>) -> Text {
  call() catch failure {
    return match failure {
      teams.Error(error) => error.name
      Failed(failed) => failed.problem
    }
  }

  "done"
}

Script is teams.Job {
  Value = Text
  Problem = Text

  // Notes how the loop ended, and returns how a barrier and another loop then do.
  fn run(self, edit member: Member<Script>) -> Text {
    match self {
      :report(pieces, quirk) => {
        own = if member.rank == member.size - 1 { quirk } else { none }
        outcome = outcome_of(() => run_loop(edit member, pieces, own))
        Journal.note("rank {member.rank} {outcome}")
        if own is some(:returns) { return "gone" }
        return outcome_of(() => {
          member.barrier()
          member.each_piece(3, 1, (edit _) => {})
        })
      }
      :pass_on(pieces) => run_loop(edit member, pieces, none)
      :nested => {
        if member.rank == 0 { Journal.note("nested team of {member.size}") }
        _ = tasks.sleep(5s)
      }
    }

    "done"
  }
}

// Expects the same journal and values in any order of threads.
fn expect_play(size: Size, job: Script, journal: [Str], afterward: [Text]) {
  sim.set_max_delay(0ms)
  simulate(only: [], () => {
    expect serve((caller: Caller<Script>) => caller.run(exactly(size), job)) == afterward
    expect Journal.all().join(", ") == journal.join(", ")
  })
}

fn lasting(seconds: [Int]) -> List<Work> { seconds.map(time => Work { time: 1s * time }) }

with Journal = Entries { zero: Clock.monotonic() }, Pool = teams.new<Script>(4)

test "a member that's free takes the next piece, and the loop ends when the last does" {
  journal = [
    "piece 0 at 0", "piece 1 at 0", "piece 2 at 10", "piece 3 at 20", "piece 4 at 30",
    "piece 5 at 40", "rank 0 done at 50", "rank 1 done at 50",
  ]
  expect_play(2, :report(lasting([50, 10, 10, 10, 10, 10]), none), journal, ["done", "done"])
}

test "no piece starts until the whole team has called the loop, and nobody returns early" {
  journal = ["piece 0 at 7", "rank 0 done at 10", "rank 1 done at 10", "rank 2 done at 10"]
  expect_play(3, :report(lasting([3]), :late), journal, ["done", "done", "done"])
}

fn two_failures() -> List<Work> {
  lasting([1])
    + [Work { time: 10s, problem: "b" }, Work { time: 1s, problem: "c" }]
    + lasting([1, 1, 1])
}

test "every member gets the failure of the lowest piece, and the team can still meet" {
  journal = ["piece 0 at 0", "piece 1 at 0", "piece 2 at 1", "rank 0 b at 10", "rank 1 b at 10"]
  expect_play(2, :report(two_failures(), none), journal, ["done", "done"])
}

test "a team of one gets the failure of its lowest piece, and can still meet" {
  expect_play(
    1,
    :report(two_failures(), none),
    ["piece 0 at 0", "piece 1 at 1", "rank 0 b at 11"],
    ["done"],
  )
}

test "a piece's failure that nobody catches reaches the caller" {
  size = each(1..=4)
  simulate(only: [], () => serve((caller: Caller<Script>) => {
    expect caller.run(exactly(size), :pass_on(two_failures())) fails Failed { problem: "b" }
  }))
}

test "no piece runs if a member makes a different call" {
  quirk: Quirk = each(:other_count, :other_piece_size, :barrier, :share, :split)
  journal = ["rank 0 mismatch at 0", "rank 1 mismatch at 0", "rank 2 mismatch at 0"]
  expect_play(3, :report(List.filled(10, Work {}), quirk), journal, [
    "mismatch", "mismatch", "mismatch",
  ])
}

test "no piece runs if a member has left" {
  journal = ["rank 0 member_left at 0", "rank 1 member_left at 0", "rank 2 done at 0"]
  expect_play(3, :report(List.filled(10, Work {}), :returns), journal, [
    "member_left", "member_left", "gone",
  ])
}

test "pieces take turns with the spare threads" {
  journal = [
    "nested team of 3 at 0",
    "nested team of 3 at 5",
    "piece 0 at 0",
    "piece 1 at 0",
    "rank 0 done at 10",
    "rank 1 done at 10",
  ]
  expect_play(2, :report([Work { nests: 3 }, Work { time: 1s, nests: 3 }], none), journal, [
    "done", "done",
  ])
}

test "every member gets the refusal of a piece's nested request" {
  journal = [
    "nested team of 3 at 0",
    "piece 0 at 0",
    "piece 1 at 0",
    "rank 0 too_large at 5",
    "rank 1 too_large at 5",
  ]
  expect_play(2, :report([Work { nests: 3 }, Work { time: 1s, nests: 4 }], none), journal, [
    "done", "done",
  ])
}

test "once a member is canceled, nobody takes another piece" {
  pieces = List.filled(each(2, 100), Work { time: 10s })
  journal = ["piece 0 at 0", "piece 1 at 0", "rank 0 member_left at 10", "rank 1 canceled at 5"]
  expect_play(2, :report(pieces, :deadline(5s)), journal, ["member_left", "member_left"])
}

test "a team of one that's canceled fails, even in its last piece" {
  pieces = List.filled(each(1, 100), Work { time: 10s })
  journal = ["piece 0 at 0", "rank 0 canceled at 5"]
  expect_play(1, :report(pieces, :deadline(5s)), journal, ["member_left"])
}

test "a member that's canceled before the loop starts no piece" {
  pieces = lasting([1, 1])
  journal = ["rank 0 member_left at 0", "rank 1 canceled at 0"]
  expect_play(2, :report(pieces, :deadline(0s)), journal, ["member_left", "member_left"])
}

// Whether or not the last rank gets the only piece, the member that has none isn't kept waiting.
test "a member that gives up releases those that are waiting for the loop to end" {
  sim.set_max_delay(0ms)
  simulate(only: [], () => {
    _ = serve(
      (caller: Caller<Script>) => caller.run(exactly(3), :report(lasting([10]), :deadline(5s)))
    )
    [_, first, second, last] = Journal.all() else panic("there wasn't just one piece")
    expect last == "rank 2 canceled at 5"
    expect [(5, 5), (5, 10), (10, 5)].any(
      ((a, b)) => first == "rank 0 member_left at {a}" and second == "rank 1 member_left at {b}"
    )
  })
}

test "a cancel hides the failure of a piece, since the team can't meet again" {
  pieces = [Work { time: 10s, problem: "a" }, Work { time: 10s, problem: "b" }]
  journal = ["piece 0 at 0", "piece 1 at 0", "rank 0 member_left at 10", "rank 1 canceled at 5"]
  expect_play(2, :report(pieces, :deadline(5s)), journal, ["member_left", "member_left"])
}
