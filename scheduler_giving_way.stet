// How the nested requests under one outside team share its spare threads. A younger one gives way
// to an older one that's short of them, or a stream of small jobs could starve a large one.

part of scheduler

// Whether a nested request's minimum is idle, and isn't being gathered for an older one.
fn Scheduler.has_threads_for(self, job: Waiter, now: Micros) -> Bool {
  claim result == not @lacks_threads(job, now)

  job.ask.needed == 0
    or (job.ask.needed <= @idle.count() and not @gives_way(job, pinned_by(@queue.nested), now))
}

// Whether `job` would have to give way if `leaver` weren't waiting. The team that `leaver` is in
// could then end, and so there might be enough threads to come for an older request.
fn Scheduler.gives_way_without(self, job: Waiter, leaver: Waiter, now: Micros) -> Bool {
  claim if result { @queue.nested.any(elder => @competes_with(job, elder, now)) }
  claim result or job.ask.needed > @idle.count() or not @lacks_threads(job, now)

  if job.ask.needed == 0 { return false }
  var pinned = no_threads
  for other in @queue.nested {
    if other.ticket != leaver.ticket { pinned = pinned.union(other.ask.ancestors) }
  }

  proof thread_set.part_is_no_larger(
    pinned.union(held_by_other_teams(job.ask, @leases)),
    pinned_by(@queue.nested).union(held_by_other_teams(job.ask, @leases)),
  )
  @gives_way(job, pinned, now)
}

// Whether `job` has to leave the idle threads for an older request. It only does so for one that
// can be met once their outside team's nested teams have ended, leaving out those that are `pinned`
// by a waiting request. So giving way is never a deadlock.
fn Scheduler.gives_way(self, job: Waiter, pinned: ThreadSet, now: Micros) -> Bool {
  idle_count = @idle.count()
  held = pinned.union(held_by_other_teams(job.ask, @leases))
  @queue.nested.any(
    other => @fits_beside(other.ask, held) and @keeps_short(job, other, idle_count, now)
  )
}

// Whether `other` is an older request under `job`'s outside team, which needs more than
// `idle_count` threads, and which `job` could delay.
fn Scheduler.keeps_short(self, job: Waiter, other: Waiter, idle_count: Int, now: Micros) -> Bool {
  claim if idle_count == @idle.count() { result == @competes_with(job, other, now) }

  other.ticket < job.ticket
    and other.ask.needed > idle_count
    and other.ask.ancestors.overlaps(job.ask.ancestors)
    and not @ends_before(job.ask, other.ask, now)
}

// Returns the threads that are lent under any outside team but the one that a request is nested in.
fn held_by_other_teams(ask: Ask, leases: [Lease]) -> ThreadSet {
  claim every thread: Thread {
    result.has(thread) == leases.any(
      lease => lease.grant.lent.has(thread) and not ask.ancestors.overlaps(lease.grant.family)
    )
  }

  var held = no_threads
  for lease in leases {
    if not ask.ancestors.overlaps(lease.grant.family) { held = held.union(lease.grant.lent) }
  }

  held
}

// Returns `job`, unless it would take threads from an older request under its outside team that can
// now go first too. Otherwise that one could lose its threads each time that they had been
// gathered.
fn Scheduler.first_in_line(self, job: Waiter, oldest: Ask, now: Micros) -> Waiter {
  proved require oldest.needed <= @size
  claim result == job or @can_unblock(result, oldest, now)

  if job.ask.needed == 0 { return job }
  var first = job
  while @find_ready_elder(first, oldest, now) is some(elder) { first = elder }

  first
}

// Finds the first older request under `job`'s outside team that `job` would leave short of threads,
// and that the oldest can't do without.
fn Scheduler.find_ready_elder(self, job: Waiter, oldest: Ask, now: Micros) -> Waiter? {
  proved require oldest.needed <= @size
  claim if result is some(found) { @can_unblock(found, oldest, now) }

  idle_count = @idle.count()
  elders = @queue.nested.filter(
    other => other.ask.needed <= idle_count
      and @keeps_short(job, other, idle_count - job.ask.wanted, now)
  )
  if elders.is_empty() or @find_deadlocked() is not none { return none }
  needed = @needed_by(oldest, now, :the_end)

  // Those that have been giving way still do, since `job` needn't wait.
  elders.first_where(elder => needed.has(elder) and not @gives_way_without(elder, job, now))
}
