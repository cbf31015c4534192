// Which requests may start ahead of the oldest because they won't delay it, and what a job that has
// done so may then wait for.

part of scheduler

// A nested request that can start ahead of the oldest. It's `put_off` if it would have to give way
// but for the youngest nested request, which may be about to jump or be refused. That's so whether
// the youngest has just arrived or has been waiting.
type NestedJumper = ready(Waiter) | put_off(Waiter)

// Finds the first that's ready, or else the first that's put off. One that needs no threads is
// always ready, since it can make do with its own.
fn Scheduler.find_nested_jumper(self, oldest: Ask, now: Micros) -> NestedJumper? {
  claim if result is some(:ready(found) | :put_off(found)) {
    @queue.nested.has(found) and @is_nested_jumper(found, oldest, now)
  } else {
    every waiter in @queue.nested { not @is_nested_jumper(waiter, oldest, now) }
  }

  claim if result is some(:put_off(_)) {
    every waiter in @queue.nested {
      not @is_nested_jumper(waiter, oldest, now)
        or (waiter.ask.needed > 0
          and @queue.nested.any(elder => @competes_with(waiter, elder, now)))
    }
  }

  youngest = try @queue.nested.last()
  idle_count = @idle.count()
  var put_off: Waiter? = none
  for job in @queue.nested {
    if job.ask.needed == 0 { return :ready(job) }
    if job.ask.needed <= idle_count
        and @may_jump(job.ask, oldest, now)
        and @has_threads_for(job, now) {
      if not @gives_way_without(job, youngest, now) { return :ready(job) }
      if put_off is none { put_off = job }
    }
  }

  :put_off(try put_off)
}

// Finds the first outside request that's short enough to start ahead of the oldest.
fn Scheduler.find_outside_jumper(self, oldest: Ask, now: Micros) -> Waiter? {
  proved require oldest.needed + oldest.ancestors.count() <= @size
  claim if result is some(found) {
    @queue.has(found)
      and found.ask.ancestors == no_threads
      and found.ask.needed <= @idle.count()
      and found.ask.length is not none
      and not @needs_ancestors_of(oldest, found.ask)
      and @delays_nobody(found.ask, oldest, now)
  }

  idle_count = @idle.count()
  if idle_count == 0 { return none }
  shortest = try @queue.shortest_outside(idle_count)
  longest = try @longest_jump(shortest, oldest, now)
  jumper = try @queue.first_outside(idle_count, longest)
  proof shorter_jobs_may_jump(self, jumper.ask, outside_job(longest), oldest, now)
  jumper
}

// Returns the longest length that would let an outside request jump, unless even `shortest`
// wouldn't. Such a job would end just as one of the running teams is due.
fn Scheduler.longest_jump(self, shortest: Micros, oldest: Ask, now: Micros) -> Micros? {
  claim if result is some(longest) { @may_jump(outside_job(longest), oldest, now) }

  if not @may_jump(outside_job(shortest), oldest, now) { return none }
  var lengths = @leases.filter_map(lease => Micros.of((try lease.due) - now))
  lengths.sort()
  lengths.get(lengths.partition_point(length => @may_jump(outside_job(length), oldest, now)) - 1)
}

// Only its length matters to whether an outside request would delay anybody.
fn outside_job(length: Micros) -> Ask { Ask { needed: 1, wanted: 1, length } }

// Whether the oldest request has to wait for `job` anyway, or `job` is too short to delay it.
fn Scheduler.may_jump(self, job: Ask, oldest: Ask, now: Micros) -> Bool {
  claim result == (@needs_ancestors_of(oldest, job) or @delays_nobody(job, oldest, now))

  not @fits_beside(oldest, oldest.ancestors.union(job.ancestors))
    or (@ends_before(job, oldest, now) and not @would_hold_up_a_team(job, oldest, now))
}

// Whether `job` could delay another team's nested request. That team might then overrun, and so
// delay the oldest. A request that only waits for its turn doesn't count, unless the oldest needs
// some such request to be served.
fn Scheduler.would_hold_up_a_team(self, job: Ask, oldest: Ask, now: Micros) -> Bool {
  claim result == not @spares_other_teams(job, oldest, now)

  pinned = pinned_by(@queue.nested).without(job.ancestors)
  is_needed = not @fits_beside(oldest, oldest.ancestors.union(pinned))
  @queue.nested.any(
    other => not other.ask.ancestors.overlaps(job.ancestors)
      and (is_needed or other.ask.needed > @idle.count())
      and not @ends_before(job, other.ask, now)
  )
}

// Whether another request can't start until `job` has ended, whatever `job` is lent.
fn Scheduler.ends_before(self, job: Ask, other: Ask, now: Micros) -> Bool {
  not @fits_beside(other, held_until_end_of(job, other, @leases, now))
}

// Returns the threads that another request can't have until `job` has ended: those of either one's
// ancestors, and those of teams that are due to end no sooner than `job`. Any other team might end
// at any moment.
fn held_until_end_of(job: Ask, other: Ask, leases: [Lease], now: Micros) -> ThreadSet {
  claim every thread: Thread {
    result.has(thread)
      == (other.ancestors.has(thread)
        or job.ancestors.has(thread)
        or leases.any(lease => lease.grant.family.has(thread) and outlasts(lease, job, now)))
  }

  claim result.count() >= other.ancestors.union(job.ancestors).count()

  var held = other.ancestors.union(job.ancestors)
  end = job.end(now)
  if end == open_ended { return held }
  for lease in leases {
    if lease.due is some(due) and due >= end { held = held.union(lease.grant.family) }
  }

  held
}

// Finds the first nested request whose wait could make a job that has passed the oldest late.
fn Scheduler.find_overstaying(self, oldest: Waiter, now: Micros) -> Waiter? {
  if not @leases.any(job => job.passed == oldest.ticket) { return none }
  pinned = pinned_by(@queue.nested)
  @queue.nested.first_where(waiter => @would_overstay(waiter, oldest, pinned, now))
}

// Whether a request that can't start yet is inside a job that passed the oldest by its length, and
// would wait for more than that job's other nested teams. No length could have allowed for that.
// Giving way to an older request counts as waiting for those teams, but waiting for a turn doesn't.
fn Scheduler.would_overstay(
  self,
  waiter: Waiter,
  oldest: Waiter,
  pinned: ThreadSet,
  now: Micros,
) -> Bool {
  @leases.any(
    job => job.passed == oldest.ticket
      and job.grant.lent.overlaps(waiter.ask.ancestors)
      and if @has_threads_for(waiter, now) {
        not @may_jump(waiter.ask, oldest.ask, now)
      } else {
        waiter.ask.needed > @idle.union(held_within(job.grant, @leases).without(pinned)).count()
      }
  )
}

// Returns the threads that are lent to a job, or to a team that's nested in it.
fn held_within(job: Grant, leases: [Lease]) -> ThreadSet {
  claim every thread: Thread {
    result.has(thread)
      == leases.any(lease => lease.grant.lent.has(thread) and job.lent.overlaps(lease.grant.family))
  }

  var held = no_threads
  for lease in leases {
    if job.lent.overlaps(lease.grant.family) { held = held.union(lease.grant.lent) }
  }

  held
}
