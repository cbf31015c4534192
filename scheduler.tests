import random

fn Scheduler.ask(edit self, needed: Size, wanted: Size, length: Micros? = none) -> Ticket {
  @submit(Ask { needed, wanted, length }) else panic("the request was refused")
}

// Starts a team on an empty queue.
fn Scheduler.start(edit self, size: Size, length: Micros? = none) -> Grant {
  _ = @ask(size, size, length)
  some(:start(grant)) = @next(0) else panic("the team didn't start")
  grant
}

fn Scheduler.ask_inside(
  edit self,
  parent: Grant,
  needed: Size,
  wanted: Size,
  length: Micros? = none,
) -> Ticket {
  @submit(Ask { needed, wanted, ancestors: parent.family, length, ends_by: parent.ends_by })
    else panic("the request was refused")
}

// Returns each request that starts now, and how many threads it's lent.
fn Scheduler.starts(edit self, now: Micros = 0) -> List<(Ticket, Int)> {
  var started = List<(Ticket, Int)>()
  while @next(now) is some(decision) {
    :start(grant) = decision else panic("a request was refused")
    started.push((grant.ticket, grant.lent.count()))
  }

  started
}

// Makes all the decisions that are due, and returns the requests that are refused.
fn Scheduler.refusals(edit self) -> List<Ticket> {
  var refused = List<Ticket>()
  while @next(0) is some(decision) {
    if decision is :refuse(ticket, _) { refused.push(ticket) }
  }

  refused
}

test "a team gets as many threads as it prefers, or else what's idle" {
  var pool = Scheduler.new(8)
  first = pool.ask(1, 5)
  second = pool.ask(2, 8)
  expect pool.starts() == [(first, 5), (second, 3)]
}

test "a minimum above the pool's size is refused" {
  var pool = Scheduler.new(4)
  expect pool.submit(Ask { needed: 5, wanted: 5 }) is none
  expect pool.submit(Ask { needed: 4, wanted: 1000 }) is not none
}

test "threads are gathered for the oldest team" {
  var pool = Scheduler.new(4)
  first = pool.ask(2, 2)
  second = pool.ask(2, 2)
  large = pool.ask(4, 4)
  small = pool.ask(1, 1)
  expect pool.starts() == [(first, 2), (second, 2)]
  pool.release(first)
  expect pool.starts() == []
  pool.release(second)
  expect pool.starts() == [(large, 4)]
  pool.release(large)
  expect pool.starts() == [(small, 1)]
}

test "a nested request that needs its ancestors' threads is refused at once" {
  var pool = Scheduler.new(4)
  parent = pool.start(3)
  expect pool.submit(Ask { needed: 2, wanted: 2, ancestors: parent.family }) is none
  child = pool.ask_inside(parent, 1, 3)
  expect pool.starts() == [(child, 1)]
}

test "a nested request waits for the threads of a team that's no ancestor" {
  var pool = Scheduler.new(4)
  parent = pool.start(2)
  other = pool.start(2)
  child = pool.ask_inside(parent, 2, 2)
  expect pool.starts() == []
  pool.release(other.ticket)
  expect pool.starts() == [(child, 2)]
}

test "a nested request doesn't wait behind a team that needs its ancestors' threads" {
  var pool = Scheduler.new(4)
  parent = pool.start(2)
  _ = pool.ask(3, 3)
  child = pool.ask_inside(parent, 1, 3)
  expect pool.starts() == [(child, 2)]
}

test "a nested request leaves alone the threads that are gathered for another team" {
  var pool = Scheduler.new(4)
  parent = pool.start(1)
  other = pool.start(1)
  large = pool.ask(3, 3)
  alone = pool.ask_inside(parent, 0, 2)
  expect pool.starts() == [(alone, 0)]
  pool.release(alone)

  pair = pool.ask_inside(parent, 1, 1)
  expect pool.starts() == []
  pool.release(other.ticket)
  expect pool.starts() == [(large, 3)]
  pool.release(large)
  expect pool.starts() == [(pair, 1)]
}

test "of two nested requests that need each other's ancestors, the younger is refused" {
  var pool = Scheduler.new(4)
  first = pool.start(2)
  second = pool.start(2)
  older = pool.ask_inside(first, 1, 1)
  expect pool.starts() == []
  younger = pool.ask_inside(second, 1, 1)
  expect pool.next(0) == :refuse(younger, :deadlock)
  expect pool.starts() == []
  pool.release(second.ticket)
  expect pool.starts() == [(older, 1)]
}

test "a request isn't refused for a deadlock between two others" {
  var pool = Scheduler.new(6)
  (first, second, bystander, other) = (pool.start(2), pool.start(2), pool.start(1), pool.start(1))
  _ = pool.ask(1, 1)
  _ = pool.ask_inside(first, 3, 3)
  expect pool.refusals() == []
  younger = pool.ask_inside(second, 3, 3)
  var refused = pool.refusals()
  _ = pool.ask_inside(bystander, 2, 2)
  refused += pool.refusals()
  pool.release(other.ticket)
  expect refused + pool.refusals() == [younger]
}

test "it's no deadlock if the oldest needs the threads of either of two waiting teams" {
  var pool = Scheduler.new(4)
  first = pool.start(1)
  second = pool.start(1)
  large = pool.ask(3, 3)
  older = pool.ask_inside(first, 1, 1)
  expect pool.starts() == []
  _ = pool.ask_inside(second, 1, 1)
  expect pool.starts() == [(older, 1)]
  pool.release(older)
  expect pool.starts() == []
  pool.release(first.ticket)
  expect pool.starts() == [(large, 3)]
}

test "the shorter of two requests that could unblock the oldest goes first, even if it must wait" {
  var pool = Scheduler.new(4)
  first = pool.start(1)
  second = pool.start(1)
  other = pool.start(1)
  _ = pool.ask(3, 3)
  _ = pool.ask_inside(first, 1, 1, length: each(100, none))
  short = pool.ask_inside(second, 2, 2, length: 1)
  expect pool.starts() == []
  pool.release(other.ticket)
  expect pool.starts() == [(short, 2)]
}

test "a request still gives way when one in a nested team is refused as it arrives" {
  var pool = Scheduler.new(8)
  (team, other) = (pool.start(3), pool.start(2))
  _ = pool.ask_inside(team, 1, 1)
  some(:start(small)) = pool.next(0) else panic("the team didn't start")
  _ = pool.ask(8, 8)
  _ = pool.ask_inside(other, 6, 6)
  older = pool.ask_inside(team, 3, 3)
  _ = pool.ask_inside(team, 1, 1)
  expect pool.starts() == []
  inner = pool.ask_inside(small, 3, 3)
  expect pool.next(0) == :refuse(inner, :deadlock)
  expect pool.starts() == []
  pool.release(small.ticket)
  expect pool.starts() == [(older, 3)]
}

test "a job jumps the queue if it ends by the time that the oldest could start" {
  (length, now, jumps) =
    each((100, 0, true), (101, 0, false), (40, 60, true), (41, 60, false), (0, 101, false))
  var pool = Scheduler.new(4)
  _ = pool.start(2, length: 100)
  _ = pool.ask(4, 4)
  small = pool.ask(1, 1, length)
  expect pool.starts(now).has((small, 1)) == jumps
}

test "a short job passes longer ones, and ones that declared no length" {
  var pool = Scheduler.new(4)
  _ = pool.start(2, length: 100)
  _ = pool.ask(4, 4)
  _ = pool.ask(1, 1)
  _ = pool.ask(1, 1, length: 1 << 60)
  _ = pool.ask(3, 3, length: 5)
  short = pool.ask(1, 4, length: 99)
  expect pool.starts() == [(short, 2)]
}

test "nothing jumps if a team with no declared length could let the oldest start" {
  var pool = Scheduler.new(4)
  _ = pool.start(1, length: 1000)
  _ = pool.start(1)
  _ = pool.ask(3, 3)
  _ = pool.ask(1, 1, length: 1)
  expect pool.starts() == []
}

test "a nested job can jump by its length" {
  var pool = Scheduler.new(5)
  parent = pool.start(1)
  _ = pool.start(2, length: 100)
  _ = pool.ask(4, 4)
  child = pool.submit(Ask { needed: 0, wanted: 9, ancestors: parent.family, length: 50 })
  expect child is some(ticket) and pool.starts() == [(ticket, 2)]
}

// This runs out of time if each decision goes through the whole queue.
test "a long queue of pairs is served quickly by an odd number of threads" {
  var pool = Scheduler.new(3)
  var running = pool.start(2).ticket
  for next in List.filled_by(100_000, _ => pool.ask(2, 2)) {
    pool.release(running)
    expect pool.starts() == [(next, 2)]
    running = next
  }
}

test "requests that can't jump don't slow later ones or nested teams, whatever stops them" {
  (needed, length) = each((1, none), (1, some(101)), (3, some(1)))
  var pool = Scheduler.new(4)
  parent = pool.start(2, length: 100)
  _ = pool.ask(4, 4)
  for _ in 0..100_000 {
    _ = pool.ask(needed, needed, length)
    child = pool.ask_inside(parent, 0, 1)
    expect pool.starts() == [(child, 1)]
    pool.release(child)
    expect pool.starts() == []
  }
}

type Obstacle = no_length | too_long | too_large

// These two run out of time if a request costs more for being far from the ends of the queue.
test "jobs jump quickly and oldest first, whatever stops the requests around them" {
  var rng = random.new(1), pool = Scheduler.new(4), jumpers = List<Ticket>()
  _ = pool.start(2, length: 1_000_000)
  _ = pool.ask(4, 4)
  for _ in 0..50_000 {
    for obstacle in Obstacle.all {
      (needed, length) = (1 + rng.below(2), rng.below(1_000_001))
      _ = match obstacle {
        :no_length => pool.ask(needed, 2)
        :too_long => pool.ask(needed, 2, 1_000_001 + length)
        :too_large => pool.ask(2 + needed, 4, length)
      }
    }

    jumpers.push(pool.ask(1 + rng.below(2), 2, rng.below(1_000_001)))
  }

  for ticket in jumpers {
    expect pool.starts() == [(ticket, 2)]
    pool.release(ticket)
  }

  expect pool.starts() == []
}

test "requests leave a long queue quickly in any order" {
  var rng = random.new(1), pool = Scheduler.new(4)
  running = pool.start(4)
  var leavers = List.filled_by(200_000, at => pool.ask(1, 1, if at % 2 == 0 { none } else { at }))
  last = pool.ask(3, 3)
  rng.shuffle(edit leavers)
  for ticket in leavers {
    pool.withdraw(ticket)
    expect pool.starts() == []
  }

  pool.release(running.ticket)
  expect pool.starts() == [(last, 3)]
}
