// Decides who gets which threads, and when. It's plain data with no waits, so tests can step
// through it.
//
// After any change, call `next` until it returns none.

import ./thread_set { ThreadCount, ThreadSet, no_threads }

// Names a request, and then its team. A lower ticket is an older request.
pub type Ticket = Int

// Asks for at least `needed` threads, and at most `wanted`. A nested request's own thread joins its
// team without being lent, so it isn't counted in those. It's one of `ancestors`, which are the
// threads of all the teams that the request is nested in.
pub data Ask { needed: Size, wanted: Size, ancestors: ThreadSet = no_threads }
  where needed <= wanted

// `family` is the threads that are lent, and those of the team's ancestors.
pub data Grant { ticket: Ticket, lent: ThreadSet, family: ThreadSet }

pub type Decision = start(Grant) | refuse(Ticket)

type Waiter { ticket: Ticket, ask: Ask }
type Lease { ticket: Ticket, lent: ThreadSet }

pub type Scheduler {
  pub readonly size: ThreadCount,
  idle: ThreadSet,
  leases: List<Lease> = [],

  // The queue is in two parts, each in order of age. A thread has at most one nested request
  // waiting, so those can be gone through quickly however long the other part is.
  outside: Deque<Waiter> = Deque(),
  nested: List<Waiter> = [],
  next_ticket: Ticket = 0,
}

pub fn Scheduler.new(size: ThreadCount) -> Scheduler {
  Scheduler { size, idle: ThreadSet.below(size) }
}

// Queues a request, or returns none if it couldn't be met while its ancestors hold their threads.
pub fn Scheduler.submit(edit self, ask: Ask) -> Ticket? {
  if not @fits_beside(ask, ask.ancestors) { return none }
  waiter = Waiter { ticket: @next_ticket, ask }
  @next_ticket += 1
  if ask.ancestors == no_threads { @outside.push_back(waiter) } else { @nested.push(waiter) }
  waiter.ticket
}

// Takes back the threads of a team that has ended.
pub fn Scheduler.release(edit self, ticket: Ticket) {
  at = @leases.find_where(lease => lease.ticket == ticket) else panic("the team isn't running")
  @idle = @idle.union(@leases.swap_remove(at).lent)
}

// Starts the oldest request if there are enough threads for it. Until there are, the idle ones are
// kept for it, and only lent to a request that won't delay it.
pub fn Scheduler.next(edit self) -> Decision? {
  oldest = try @oldest()
  idle_count = @idle.count()
  if oldest.ask.needed <= idle_count {
    if @nested.first()?.ticket == oldest.ticket { @nested.remove(0) } else { @outside.pop_front() }
    return @lend(oldest, oldest.ask.wanted)
  }

  for at in 0..@nested.size {
    waiter = @nested[at]
    may_jump = @ends_before_start_of(waiter.ask, oldest.ask)
    if waiter.ask.needed == 0 or (may_jump and waiter.ask.needed <= idle_count) {
      @nested.remove(at)
      return @lend(waiter, if may_jump { waiter.ask.wanted } else { 0 })
    }
  }

  if not @is_deadlocked(oldest.ask) { return none }
  :refuse((try @nested.pop()).ticket)
}

fn Scheduler.oldest(self) -> Waiter? {
  nested = @nested.first() else return @outside.first()
  if @outside.first() is some(outside) and outside.ticket < nested.ticket {
    outside
  } else {
    nested
  }
}

// Whether there are enough threads for a request if those in `held` aren't available.
fn Scheduler.fits_beside(self, ask: Ask, held: ThreadSet) -> Bool {
  ask.needed <= @size - held.count()
}

// Whether `waiter` can't start until after `job` would end, even if `job` isn't lent anything. A
// team can't end while a team that's nested in it is waiting or running.
fn Scheduler.ends_before_start_of(self, job: Ask, waiter: Ask) -> Bool {
  not @fits_beside(waiter, waiter.ancestors.union(job.ancestors))
}

// Whether the queue would still be stuck after every team that isn't waiting had ended. That
// happens when nested requests need the threads of each other's ancestors.
fn Scheduler.is_deadlocked(self, oldest: Ask) -> Bool {
  var pinned = no_threads
  for waiter in @nested { pinned = pinned.union(waiter.ask.ancestors) }
  not @fits_beside(oldest, pinned)
    and not @nested.any(
      waiter => @fits_beside(waiter.ask, pinned) and @ends_before_start_of(waiter.ask, oldest)
    )
}

// The lowest threads go first, so that the same few are reused while they're still awake.
fn Scheduler.lend(edit self, waiter: Waiter, most: Size) -> Decision {
  lent = @idle.lowest(most)
  @idle = @idle.without(lent)
  @leases.push(Lease { ticket: waiter.ticket, lent })
  :start(Grant { ticket: waiter.ticket, lent, family: lent.union(waiter.ask.ancestors) })
}
