// Younger nested requests give way to an older one under their own outside team. In most of these,
// rank 0 asks for a large nested team while the rest of its team runs one small job after another.

import sim
import tasks
import teams { Caller, Member, Pool, Request }
import ../../support/requests { exactly }
import ../helpers { serve }
import ../timetable { Plan, play }

// The `team` and its `rivals` start at 0, and the oldest is asked for at 0.12 s. The large team has
// 3 members, is asked for at 0.22 s and takes 4 s. Ranks 1 and 2 begin 50 ms apart, and each runs
// `rounds` small jobs of 100 ms, unless it `stops_early` when the large team has ended. At 0.275 s,
// when a thread is idle, rank 1's small job may make an `inner` request, which takes no time.
data Scene {
  team: Request = Request { minimum: 3, preferred: 3, length: 5s },
  rivals: List<(Request, Role)> = [],
  oldest_size: Size = 5,
  small: Request,
  inner: Request? = none,
  rounds: Int = 200,
  stops_early: Bool = true,
}

type Role = team(Scene) | large | small(inner: Request?) | oldest | nap(Duration) | nest(Duration)

// Times are in milliseconds.
data Times { large: Int? = none, oldest: Int? = none, small_waits: Int = 0, is_over: Bool = false }

locked port Diary = Times { note_large, note_oldest, note_wait, note_over, read }

fn Times.note_large(edit self) { @large = now() }
fn Times.note_oldest(edit self) { @oldest = now() }
fn Times.note_wait(edit self, time: Int) { @small_waits += time }
fn Times.note_over(edit self) { @is_over = true }
fn Times.read(self) -> Times { self }

fn now() -> Int { Clock.monotonic_micros() / 1000 }

Role is teams.Job {
  Value = ()
  Problem = ()

  fn run(self, edit member: Member<Role>) {
    match self {
      :team(scene) if member.rank == 0 => {
        _ = tasks.sleep(220ms)
        _ = member.run(exactly(3), :large)
        Diary.note_over()
      }
      :team(scene) => {
        _ = tasks.sleep(50ms * (member.rank - 1))
        for _ in 0..scene.rounds {
          if scene.stops_early and Diary.read().is_over { return }
          asked = now()
          _ = member.run(scene.small, :small(scene.inner))
          Diary.note_wait(now() - asked - 100)
        }
      }
      :large => {
        Diary.note_large()
        _ = tasks.sleep(4s)
      }
      :small(inner) => {
        _ = tasks.sleep(75ms)
        if member.rank == 0 and now() == 275 and inner is some(request) {
          _ = member.run(request, :nap(0s))
        }

        _ = tasks.sleep(25ms)
      }
      :oldest => Diary.note_oldest()
      :nap(time) => _ = tasks.sleep(time)
      :nest(at) => {
        _ = tasks.sleep(at)
        if member.rank == 0 { _ = member.run(exactly(2), :nap(0s)) }
      }
    }
  }
}

fn Scene.times(self) -> Times {
  sim.set_max_delay(0ms)
  pool_size = 5 + @rivals.sum(((request, _)) => request.minimum)
  with Diary = Times {}, Pool = teams.new<Role>(pool_size) {
    _ = serve(
      (caller: Caller<Role>) => tasks.all(
        () => caller.run(@team, :team(self)),
        () => tasks.map(@rivals, ((request, role)) => caller.run(request, role)),
        () => {
          _ = tasks.sleep(120ms)
          caller.run(exactly(@oldest_size), :oldest)
        },
      )
    )

    Diary.read()
  }
}

test "small jobs do without the threads that their own team's request is short of" {
  small = Request { preferred: 2, length: each<teams.Length?>(110ms, none) }
  times = Scene { small, rounds: 40, stops_early: false }.times()
  expect (times.large, times.oldest, times.small_waits) == (300, 4300, 0)
}

test "small jobs don't starve their own team's large request, whatever their minimum" {
  times = Scene { small: Request { minimum: each(1, 2), preferred: 2, length: 110ms } }.times()
  expect times.large == 300
  expect times.oldest is some(start) and start <= 4500
}

test "small jobs don't starve a large request by making requests that needn't wait" {
  times = Scene { small: exactly(2), inner: Request { minimum: each(1, 2), preferred: 2 } }.times()
  expect (times.large, times.oldest) == (300, 4400)
}

// The rival's request has no length, so it's the one that's left waiting.
test "small jobs don't starve a large request if another waiting team could unblock the oldest" {
  times = Scene { small: exactly(2), rivals: [(exactly(3), :nest(130ms))] }.times()
  expect (times.large, times.oldest) == (300, 4400)
}

test "small jobs don't starve a large request when a third team's length lets them jump" {
  times = Scene {
    team: exactly(3),
    oldest_size: 6,
    small: Request { minimum: 2, preferred: 2, length: 110ms },
    rivals: [(exactly(3), :nest(230ms)), (Request { preferred: 1, length: 10s }, :nap(10s))],
  }.times()

  expect (times.large, times.oldest) == (300, 10_000)
}

test "inside a job that jumped, a younger request waits for an older one and isn't refused" {
  pair = Plan { size: 2, work: 2s }
  nested: List<Plan> = [pair, Plan { at: 500ms, size: 3, work: 5s }, Plan { ..pair, at: 1s }]
  expect play(6, [
    Plan { size: 1, length: 100s, work: 100s },
    Plan { at: 1s, size: 6 },
    Plan { at: 2s, size: 3, length: 20s, nested },
  ]) == [(0, 1), (100, 6), (2, 3), (2, 2), (4, 3), (9, 2)]
}

test "a younger request doesn't wait for one that needs another team's threads" {
  (younger, other_length, members) = each<(Plan, teams.Length?, Int)>(
    (Plan { size: 1, preferred: 2 }, none, 1),
    (Plan { size: 1, preferred: 2, length: 1s }, 100s, 2),
    (Plan { size: 2 }, none, 2),
  )
  older = Plan { at: 2s, size: 3, work: 10s }
  expect play(5, [
    Plan { size: 2, nested: [older, Plan { ..younger, at: 3s, work: 1s }] },
    Plan { size: 2, length: other_length, work: 100s },
    Plan { at: 1s, size: 5 },
  ]) == [(0, 2), (100, 3), (3, members), (0, 2), (110, 5)]
}

// A team is stalled while a request in it is waiting.
test "a younger request doesn't wait for one that needs the threads of a stalled nested team" {
  stalled = Plan { size: 2, nested: [Plan { at: 2s, size: 4, work: 1s }] }
  older = Plan { at: 3s, size: 4, work: 10s }
  expect play(8, [
    Plan { size: 3, nested: [stalled, older, Plan { at: 4s, size: 2, preferred: 3, work: 1s }] },
    Plan { size: 2, work: 100s },
    Plan { at: 1s, size: 8 },
  ]) == [(0, 3), (0, 2), (100, 4), (101, 4), (4, 2), (0, 2), (111, 8)]
}

test "small jobs that declare more than their team has left keep a request short until it's due" {
  times = Scene { small: Request { preferred: 2, length: 1h } }.times()
  expect (times.large, times.oldest) == (5100, 9150)
}

// At 8 s, rank 2's request would have the idle thread if the youngest counted as waiting.
test "a request goes on giving way while the youngest, which has waited, takes its turn" {
  pair = Plan { size: 2, work: 1s }
  nested: List<Plan> = [
    Plan { at: 2s, size: 2, nested: [Plan { ..pair, at: 3s, work: 3s }, Plan { ..pair, at: 4s }] },
    Plan { at: 3s, size: 3, work: 1s },
    Plan { ..pair, at: 4s },
  ]
  expect play(7, [Plan { size: 5, nested }, Plan { at: 1s, size: 7 }])
    == [(0, 5), (2, 2), (5, 2), (8, 2), (9, 3), (10, 2), (11, 7)]
}
