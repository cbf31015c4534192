// Has 100,000 callers jump a long queue, or leave one, on real threads. It panics if that's slow,
// or if it makes a team late.
//
// Its times need four idle cores, so it isn't in test/, whose scripts run side by side.
//
//     stet build slow/long_queues.stet -o tmp/long_queues && tmp/long_queues

import cores
import random
import tasks
import teams { Caller, Member, Pool, Request }
import ../support/requests { exactly }

const crowd = 100_000
const unhurried = Request { preferred: 1 }
const short = Request { preferred: 1, length: 1ms }

locked port Flag = Raised { raise, is_raised }

type Raised { is_up: Bool = false }

fn Raised.raise(edit self) { @is_up = true }
fn Raised.is_raised(self) -> Bool { @is_up }

// Returns when it began.
type Chore = empty | nap(Duration) | await_flag | nest_often

Chore is teams.Job {
  Value = MonotonicTime
  Problem = ()

  // allow(may-not-terminate): an empty job asks for no team.
  fn run(self, edit member: Member<Chore>) -> MonotonicTime {
    began = Clock.monotonic()
    match self {
      :empty => {}
      :nap(time) => _ = tasks.sleep(time)
      :await_flag => while not Flag.is_raised() and tasks.sleep(10ms) is :woke {}
      :nest_often => if member.rank == 0 {
        _ = tasks.sleep(500ms)
        for _ in 0..10_000 {
          _ = member.run(Request { preferred: 2 }, :empty)
          end = Clock.monotonic() + 100us
          while Clock.monotonic() < end {}
        }
      }
    }

    began
  }
}

// Returns when the team began.
fn run_after(
  caller: Caller<Chore>,
  delay: Duration,
  request: Request,
  job: Chore,
) -> MonotonicTime {
  _ = tasks.sleep(delay)
  caller.run(request, job)[0]
}

fn run_many_after(caller: Caller<Chore>, delay: Duration, count: Int, request: Request) {
  _ = tasks.sleep(delay)
  tasks.each_index(count, _ => _ = caller.run(request, :empty))
}

fn time_to_jump(waiting: Int) -> Duration {
  with Flag = Raised {}, Pool = teams.new<Chore>(4) {
    teams.serve(
      count => cores.each(count, teams.work<Chore>),
      (caller: Caller<Chore>) => tasks.all(
        () => {
          _ = tasks.sleep(1s)
          start = Clock.monotonic()
          run_many_after(caller, 0s, crowd, short)
          Flag.raise()
          Clock.monotonic() - start
        },
        () => caller.run(exactly(2, 1h), :await_flag),
        () => run_after(caller, 10ms, exactly(4), :empty),
        () => run_many_after(caller, 20ms, waiting, unhurried),
      ).0,
    )
  }
}

// Returns when the oldest starts, if the team ahead of it needs the queue while others jump.
fn start_of_oldest() -> Duration {
  zero = Clock.monotonic()
  with Flag = Raised {}, Pool = teams.new<Chore>(4) {
    teams.serve(
      count => cores.each(count, teams.work<Chore>),
      (caller: Caller<Chore>) => tasks.all(
        () => run_after(caller, 10ms, exactly(4), :empty) - zero,
        () => caller.run(exactly(2, 3s), :nest_often),
        () => run_many_after(caller, 20ms, crowd / 2, unhurried),
        () => run_many_after(caller, 30ms, crowd / 2, short),
      ).0,
    )
  }
}

// Returns when the last caller gives up, and when the team behind them starts.
fn times_of_leaving() -> (Duration, Duration) {
  var rng = random.new(1)
  limits = List.filled_by(crowd, _ => 1s + 1us * rng.below(1_000_000))
  zero = Clock.monotonic()
  with Flag = Raised {}, Pool = teams.new<Chore>(4) {
    (gone, began, _) = teams.serve(
      count => cores.each(count, teams.work<Chore>),
      (caller: Caller<Chore>) => tasks.all(
        () => {
          _ = tasks.sleep(10ms)
          tasks.each_index(crowd, who => give_up(caller, limits[who]))
          Clock.monotonic()
        },
        () => run_after(caller, 900ms, exactly(3), :empty),
        () => caller.run(exactly(4), :nap(4s)),
      ),
    )

    (gone - zero, began - zero)
  }
}

fn give_up(caller: Caller<Chore>, limit: Duration) {
  _ = tasks.limit_waits(limit, () => caller.run(unhurried, :empty)) catch teams.Error.canceled {
    return
  }

  panic("a caller was served by a full pool")
}

fn main() {
  (alone, behind, oldest) = (time_to_jump(0), time_to_jump(crowd), start_of_oldest())
  (gone, began) = times_of_leaving()
  Console.print("jumps took {behind}, and {alone} with no queue; the oldest started at {oldest}")
  Console.print("the last caller gave up at {gone}, and the team behind started at {began}")
  if behind > alone * 5 { panic("jumping a long queue was slow") }
  if oldest > 3s { panic("jumps made the oldest late") }
  if gone > 3s or began > 4500ms { panic("leaving a long queue was slow") }
}
