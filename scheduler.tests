fn Scheduler.ask(edit self, needed: Size, wanted: Size) -> Ticket {
  @submit(Ask { needed, wanted }) else panic("the request was refused")
}

// Starts a team on an empty queue.
fn Scheduler.start(edit self, size: Size) -> Grant {
  _ = @ask(size, size)
  some(:start(grant)) = @next() else panic("the team didn't start")
  grant
}

fn Scheduler.ask_inside(edit self, parent: Grant, needed: Size, wanted: Size) -> Ticket {
  @submit(Ask { needed, wanted, ancestors: parent.family }) else panic("the request was refused")
}

// Returns each request that starts now, and how many threads it's lent.
fn Scheduler.starts(edit self) -> List<(Ticket, Int)> {
  var started = List<(Ticket, Int)>()
  while @next() is some(decision) {
    :start(grant) = decision else panic("a request was refused")
    started.push((grant.ticket, grant.lent.count()))
  }

  started
}

test "a team gets as many threads as it prefers, or else what's idle" {
  var pool = Scheduler.new(8)
  first = pool.ask(1, 5)
  second = pool.ask(2, 8)
  expect pool.starts() == [(first, 5), (second, 3)]
}

test "a minimum above the pool's size is refused" {
  var pool = Scheduler.new(4)
  expect pool.submit(Ask { needed: 5, wanted: 5 }) is none
  expect pool.submit(Ask { needed: 4, wanted: 1000 }) is not none
}

test "threads are gathered for the oldest team" {
  var pool = Scheduler.new(4)
  first = pool.ask(2, 2)
  second = pool.ask(2, 2)
  large = pool.ask(4, 4)
  small = pool.ask(1, 1)
  expect pool.starts() == [(first, 2), (second, 2)]
  pool.release(first)
  expect pool.starts() == []
  pool.release(second)
  expect pool.starts() == [(large, 4)]
  pool.release(large)
  expect pool.starts() == [(small, 1)]
}

test "a nested request that needs its ancestors' threads is refused at once" {
  var pool = Scheduler.new(4)
  parent = pool.start(3)
  expect pool.submit(Ask { needed: 2, wanted: 2, ancestors: parent.family }) is none
  child = pool.ask_inside(parent, 1, 3)
  expect pool.starts() == [(child, 1)]
}

test "a nested request waits for the threads of a team that's no ancestor" {
  var pool = Scheduler.new(4)
  parent = pool.start(2)
  other = pool.start(2)
  child = pool.ask_inside(parent, 2, 2)
  expect pool.starts() == []
  pool.release(other.ticket)
  expect pool.starts() == [(child, 2)]
}

test "a nested request doesn't wait behind a team that needs its ancestors' threads" {
  var pool = Scheduler.new(4)
  parent = pool.start(2)
  _ = pool.ask(3, 3)
  child = pool.ask_inside(parent, 1, 3)
  expect pool.starts() == [(child, 2)]
}

test "a nested request leaves alone the threads that are gathered for another team" {
  var pool = Scheduler.new(4)
  parent = pool.start(1)
  other = pool.start(1)
  large = pool.ask(3, 3)
  alone = pool.ask_inside(parent, 0, 2)
  expect pool.starts() == [(alone, 0)]
  pool.release(alone)

  pair = pool.ask_inside(parent, 1, 1)
  expect pool.starts() == []
  pool.release(other.ticket)
  expect pool.starts() == [(large, 3)]
  pool.release(large)
  expect pool.starts() == [(pair, 1)]
}

test "of two nested requests that need each other's ancestors, the younger is refused" {
  var pool = Scheduler.new(4)
  first = pool.start(2)
  second = pool.start(2)
  older = pool.ask_inside(first, 1, 1)
  expect pool.starts() == []
  younger = pool.ask_inside(second, 1, 1)
  expect pool.next() == :refuse(younger)
  expect pool.starts() == []
  pool.release(second.ticket)
  expect pool.starts() == [(older, 1)]
}
