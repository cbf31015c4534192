// Decides who gets which threads, and when. It's plain data with no waits, so tests can step
// through it.
//
// After any change, call `next` until it returns none.

import ./thread_set { ThreadCount, ThreadSet }

// Names a request, and then its team. A lower ticket is an older request.
pub type Ticket = Int

// Asks for at least `needed` threads, and at most `wanted`.
pub data Ask { needed: Size, wanted: Size } where needed <= wanted

pub data Grant { ticket: Ticket, lent: ThreadSet }

type Waiter { ticket: Ticket, ask: Ask }
type Lease { ticket: Ticket, lent: ThreadSet }

pub type Scheduler {
  pub readonly size: ThreadCount,
  idle: ThreadSet,
  leases: List<Lease> = [],
  queue: Deque<Waiter> = Deque(),
  next_ticket: Ticket = 0,
}

pub fn Scheduler.new(size: ThreadCount) -> Scheduler {
  Scheduler { size, idle: ThreadSet.below(size) }
}

// Queues a request, or returns none if the pool could never meet it.
pub fn Scheduler.submit(edit self, ask: Ask) -> Ticket? {
  if ask.needed > @size { return none }
  ticket = @next_ticket
  @next_ticket += 1
  @queue.push_back(Waiter { ticket, ask })
  ticket
}

// Takes back the threads of a team that has ended.
pub fn Scheduler.release(edit self, ticket: Ticket) {
  at = @leases.find_where(lease => lease.ticket == ticket) else panic("the team isn't running")
  @idle = @idle.union(@leases.swap_remove(at).lent)
}

// Starts the oldest request if there are enough threads for it. Until there are, the idle ones are
// kept for it.
pub fn Scheduler.next(edit self) -> Grant? {
  oldest = try @queue.first()
  if oldest.ask.needed > @idle.count() { return none }
  @lend(try @queue.pop_front())
}

// The lowest threads go first, so that the same few are reused while they're still awake.
fn Scheduler.lend(edit self, waiter: Waiter) -> Grant {
  lent = @idle.lowest(waiter.ask.wanted)
  @idle = @idle.without(lent)
  @leases.push(Lease { ticket: waiter.ticket, lent })
  Grant { ticket: waiter.ticket, lent }
}
