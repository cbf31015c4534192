import sim

// A simulated sleep takes at least a millisecond, so the waits here are in slow motion.
const slowdown = 1000

// Waits for a wake that comes after `delay`, on a clock that gains `tick` each time that it's read.
// Returns whether the thread spun, and how many signs of a crowd it saw.
fn Patience.wait_out(
  edit self,
  delay: Duration,
  tick: Int = 1,
  is_crowded: Bool = false,
) -> (Bool, Int) {
  sim.set_max_delay(0ms)
  bell = tasks.Notify.new()
  var reads = 0, signs = 0
  _ = tasks.all(
    () => bell.watch(watch => {
      expect @wait(
        watch,
        () => {
          reads += 1
          Reading { now: Clock.monotonic_micros() / slowdown + reads * tick, is_crowded }
        },
        () => { signs += 1 },
      )
    }),
    () => {
      _ = tasks.sleep(delay * slowdown)
      bell.wake_all()
    },
  )

  (reads > 2, signs)
}

test "short waits earn a spin, and long ones use it up" {
  var patience = Patience.new()
  for _ in 0..32 { expect patience.wait_out(50us) == (false, 0) }
  expect patience.wait_out(1s) == (true, 0)
  for _ in 0..100 { expect patience.wait_out(1s) == (false, 0) }
}

test "nobody spins in a crowd" {
  var patience = Patience { credit: most_credit }
  expect patience.wait_out(50us, is_crowded: true) == (false, 0)
}

test "a sign that follows many clean spins is ignored" {
  var patience = Patience { credit: most_credit }
  for _ in 0..20 { expect patience.wait_out(0s).1 == 0 }
  expect patience.wait_out(50us) == (true, 0)
  expect patience.wait_out(50us) == (true, 1)
}

test "losing the core is a sign of a crowd, and so is a wake just after giving it up" {
  var patience = Patience { credit: most_credit }
  expect patience.wait_out(1s, tick: 500) == (true, 1)
  expect patience.wait_out(50us) == (true, 1)
}

test "a spin ends even if the clock stands still" {
  var patience = Patience { credit: most_credit }
  expect patience.wait_out(1s, tick: 0) == (true, 0)
}

test "a deadline ends a wait, whether it's spinning or asleep" {
  var patience = Patience { credit: each(0, most_credit) }
  expect not tasks.limit_waits(each(0s, 1s), () => tasks.Notify.new().watch(watch => {
    patience.wait(watch, () => Reading { now: 0, is_crowded: false }, () => {})
  }))
}

// Spins on a clock that stands still, which it reads ten times before it sleeps.
fn spin_on(bell: tasks.Notify, at_read: fn(Int)) -> Bool {
  var patience = Patience { credit: most_credit }, reads = 0
  bell.watch(
    watch => patience.wait(
      watch,
      () => {
        reads += 1
        at_read(reads)
        Reading { now: 0, is_crowded: false }
      },
      () => {},
    )
  )
}

test "a wake ends a spin within a batch, even if it comes just before the sleep" {
  (bell, wakes_at) = (tasks.Notify.new(), each(1..=10))
  expect spin_on(bell, reads => {
    expect reads <= wakes_at + 1
    if reads == wakes_at { bell.wake_all() }
  })
}

test "a cancel ends a spin within a batch, even if it comes just before the sleep" {
  (alarm, cancels_at) = (tasks.Notify.new(), each(1..=10))
  expect not tasks.cancel_on_wake(alarm, () => spin_on(tasks.Notify.new(), reads => {
    expect reads <= cancels_at
    if reads == cancels_at {
      alarm.wake_all()
      expect tasks.sleep(1h) is :canceled
    }
  }))
}

test "stray signs don't stop the spinning" {
  var crowding = Crowding.new()
  for now in 0..1_000_000 by 5000 {
    crowding.note_sign(now)
    expect not crowding.reading(now).is_crowded
  }
}

test "a crowd that lasts stops nearly all spinning, which resumes within a second of its end" {
  var crowding = Crowding.new(), spins = 0
  for now in 0..10_000_000 by 1000 {
    if not crowding.reading(now).is_crowded { spins += 1 }
    crowding.note_sign(now)
  }

  expect spins < 100
  expect not crowding.reading(11_000_000).is_crowded
}
