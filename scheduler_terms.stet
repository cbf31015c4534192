// The terms that the scheduler's claims use. None of this is built.

part of scheduler

spec fn Scheduler.is_about_to_start(self, ticket: Ticket) -> Bool {
  @queue.has_let_go_of(ticket) and @leases.all(lease => lease.grant.ticket != ticket)
}

spec fn is_record_of(lease: Lease, waiter: Waiter, now: Int) -> Bool {
  lease.grant.ticket == waiter.ticket
    and lease.grant.family == lease.grant.lent.union(waiter.ask.ancestors)
    and match waiter.ask.length {
      some(length) => lease.due == lease.grant.ends_by
        and lease.grant.ends_by == min(now + length, waiter.ask.ends_by)
      none => lease.due is none and lease.grant.ends_by == waiter.ask.ends_by
    }
}

// How long a request counts as lasting. That's its own length, or what's left until the first of
// its ancestors is due if that's less, unless that time has gone by.
spec fn counted_length(ask: Ask, now: Int) -> Int? {
  if ask.ends_by == open_ended or ask.ends_by < now { return ask.length.map(own => Int(own)) }
  left = ask.ends_by - now
  if ask.length is some(own) and own < left { Int(own) } else { left }
}

spec fn outlasts(lease: Lease, job: Ask, now: Int) -> Bool {
  lease.due is some(due) and counted_length(job, now) is some(length) and due - now >= length
}

spec fn Scheduler.any_waiter(self, test: fn(Waiter) -> Bool) -> Bool {
  any waiter: Waiter { @queue.has(waiter) and test(waiter) }
}

// A request that has no length is longer than any that has.
spec fn is_no_longer(job: Ask, other: Ask, now: Int) -> Bool {
  counted_length(other, now) is not some(most)
    or (counted_length(job, now) is some(length) and length <= most)
}

// Whether a request needs threads that won't come back until some nested request stops waiting.
spec fn Scheduler.is_stuck(self, ask: Ask) -> Bool {
  ask.needed + pinned_by(@queue.nested).count() > @size
}

// Whether a thread's team can't end until a request has been lent some of the threads in `held`.
spec fn Scheduler.waits_on(self, thread: Thread, held: ThreadSet) -> Bool {
  @queue.nested.any(
    waiter => waiter.ask.ancestors.has(thread) and waiter.ask.needed + held.count() > @size
  )
}

// Whether each of these threads is either `kept`, or can't come back until another of them has.
spec fn Scheduler.is_deadlocked(self, threads: ThreadSet, kept: ThreadSet) -> Bool {
  every thread: Thread {
    if threads.has(thread) { kept.has(thread) or @waits_on(thread, threads) }
  }
}

spec fn Scheduler.has_no_deadlock(self) -> Bool {
  every threads: ThreadSet {
    if @is_deadlocked(threads, no_threads) { threads.is_within(no_threads) }
  }
}

spec fn Scheduler.is_youngest_in_deadlock(self, refused: Waiter) -> Bool {
  any threads: ThreadSet {
    @is_deadlocked(threads, no_threads)
      and refused.ask.needed + threads.count() > @size
      and every waiter in @queue.nested {
        waiter.ticket <= refused.ticket or waiter.ask.needed + threads.count() <= @size
      }
  }
}

// Whether a request could be met in the end, if the threads in `kept` never came back.
spec fn Scheduler.can_do_without(self, kept: ThreadSet, ask: Ask) -> Bool {
  every threads: ThreadSet {
    if @is_deadlocked(threads, kept) { ask.needed + threads.count() <= @size }
  }
}

spec fn Scheduler.awaits_working_teams(self, ask: Ask) -> Bool {
  ask.needed > @idle.count() and not @is_stuck(ask)
}

// Whether the oldest could do without the teams of some nested requests, none of them shorter than
// `job`, but not without `job`'s as well.
spec fn Scheduler.is_way_out(self, job: Ask, oldest: Ask, now: Int) -> Bool {
  any kept: ThreadSet {
    @is_pinned_by_no_shorter(kept, job, now)
      and @can_do_without(kept, oldest)
      and not @can_do_without(kept.union(job.ancestors), oldest)
  }
}

spec fn Scheduler.is_pinned_by_no_shorter(self, kept: ThreadSet, job: Ask, now: Int) -> Bool {
  every thread: Thread {
    if kept.has(thread) {
      any other in @queue.nested {
        other.ask.ancestors.has(thread)
          and other.ask.ancestors.is_within(kept)
          and is_no_longer(job, other.ask, now)
      }
    }
  }
}

// Whether too few threads would be free for another request until `job` has ended.
spec fn Scheduler.must_wait_out(self, other: Ask, job: Ask, now: Micros) -> Bool {
  other.needed + held_until_end_of(job, other, @leases, now).count() > @size
}

// Whether each other team's nested request couldn't start until `job` has ended, or only waits for
// its turn while the oldest can do without all of their teams.
spec fn Scheduler.spares_other_teams(self, job: Ask, oldest: Ask, now: Micros) -> Bool {
  held = oldest.ancestors.union(pinned_by(@queue.nested).without(job.ancestors))
  every other in @queue.nested {
    other.ask.ancestors.overlaps(job.ancestors)
      or @must_wait_out(other.ask, job, now)
      or (other.ask.needed <= @idle.count() and oldest.needed + held.count() <= @size)
  }
}

// Whether an older request under `job`'s outside team is short of threads, and could start before
// `job` has ended.
spec fn Scheduler.competes_with(self, job: Waiter, elder: Waiter, now: Micros) -> Bool {
  elder.ticket < job.ticket
    and elder.ask.ancestors.overlaps(job.ask.ancestors)
    and elder.ask.needed > @idle.count()
    and not @must_wait_out(elder.ask, job.ask, now)
}

// Whether `other` can be met from the idle threads, and those of the teams that are nested under
// `job`'s outside team and have no request waiting in them.
spec fn Scheduler.awaits_teams_around(self, job: Ask, other: Ask) -> Bool {
  other.needed + pinned_by(@queue.nested).union(held_by_other_teams(job, @leases)).count() <= @size
}

// Whether a nested request's minimum isn't idle, or is being gathered for an older one.
spec fn Scheduler.lacks_threads(self, job: Waiter, now: Micros) -> Bool {
  job.ask.needed > @idle.count()
    or (job.ask.needed > 0 and any elder in @queue.nested {
      @competes_with(job, elder, now) and @awaits_teams_around(job.ask, elder.ask)
    })
}

spec fn Scheduler.can_unblock(self, job: Waiter, oldest: Ask, now: Micros) -> Bool {
  @queue.nested.has(job) and not @lacks_threads(job, now) and @is_way_out(job.ask, oldest, now)
}

spec fn Scheduler.is_nested_jumper(self, job: Waiter, oldest: Ask, now: Micros) -> Bool {
  not @lacks_threads(job, now)
    and (job.ask.needed == 0
      or @needs_ancestors_of(oldest, job.ask)
      or @delays_nobody(job.ask, oldest, now))
}

spec fn Scheduler.may_go_first(self, job: Waiter, oldest: Ask, now: Micros) -> Bool {
  @queue.nested.has(job)
    and (every other in @queue.nested { other.ticket != job.ticket or other == job })
    and (@is_nested_jumper(job, oldest, now) or @can_unblock(job, oldest, now))
}

spec fn Scheduler.delays_nobody(self, job: Ask, oldest: Ask, now: Micros) -> Bool {
  @must_wait_out(oldest, job, now) and @spares_other_teams(job, oldest, now)
}

proof fn shorter_jobs_may_jump(pool: Scheduler, short: Ask, long: Ask, oldest: Ask, now: Micros) {
  require short.ancestors == long.ancestors and is_no_longer(short, long, now)
  claim if pool.delays_nobody(long, oldest, now) { pool.delays_nobody(short, oldest, now) }

  prove every other: Ask {
    if pool.must_wait_out(other, long, now) { pool.must_wait_out(other, short, now) }
  } by {
    thread_set.part_is_no_larger(
      held_until_end_of(long, other, pool.leases, now),
      held_until_end_of(short, other, pool.leases, now),
    )
  }
}

// Whether the oldest request needs threads that a nested request's ancestors hold.
spec fn Scheduler.needs_ancestors_of(self, oldest: Ask, nested: Ask) -> Bool {
  oldest.needed + oldest.ancestors.union(nested.ancestors).count() > @size
}

// Whether a request is inside a job that passed the oldest by its length, and is held up by the
// queue, or by anything but that job's own teams that are still working.
spec fn Scheduler.keeps_jumper_waiting(self, waiter: Waiter, oldest: Ticket, now: Micros) -> Bool {
  ask = waiter.ask
  any job in @leases {
    job.passed == oldest
      and job.grant.lent.overlaps(ask.ancestors)
      and (not @lacks_threads(waiter, now)
        or ask.needed
          > @idle.union(held_within(job.grant, @leases).without(pinned_by(@queue.nested))).count())
  }
}
