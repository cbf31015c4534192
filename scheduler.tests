fn Scheduler.ask(edit self, needed: Size, wanted: Size) -> Ticket {
  @submit(Ask { needed, wanted }) else panic("the request was refused")
}

// Returns each request that starts now, and how many threads it's lent.
fn Scheduler.starts(edit self) -> List<(Ticket, Int)> {
  var started = List<(Ticket, Int)>()
  while @next() is some(grant) { started.push((grant.ticket, grant.lent.count())) }
  started
}

test "a team gets as many threads as it prefers, or else what's idle" {
  var pool = Scheduler.new(8)
  first = pool.ask(1, 5)
  second = pool.ask(2, 8)
  expect pool.starts() == [(first, 5), (second, 3)]
}

test "a minimum above the pool's size is refused" {
  var pool = Scheduler.new(4)
  expect pool.submit(Ask { needed: 5, wanted: 5 }) is none
  expect pool.submit(Ask { needed: 4, wanted: 1000 }) is not none
}

test "threads are gathered for the oldest team" {
  var pool = Scheduler.new(4)
  first = pool.ask(2, 2)
  second = pool.ask(2, 2)
  large = pool.ask(4, 4)
  small = pool.ask(1, 1)
  expect pool.starts() == [(first, 2), (second, 2)]
  pool.release(first)
  expect pool.starts() == []
  pool.release(second)
  expect pool.starts() == [(large, 4)]
  pool.release(large)
  expect pool.starts() == [(small, 1)]
}
