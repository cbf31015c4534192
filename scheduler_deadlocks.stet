// A nested request that's waiting pins its ancestors' threads. This finds the requests that could
// never be met because of that, and those that have to be served before the oldest can be.

part of scheduler

// Returns the threads that can't come back while these requests wait.
fn pinned_by(waiters: [Waiter]) -> ThreadSet {
  claim every thread: Thread {
    result.has(thread) == waiters.any(waiter => waiter.ask.ancestors.has(thread))
  }

  claim if waiters.is_empty() { result == no_threads }

  var pinned = no_threads
  for waiter in waiters { pinned = pinned.union(waiter.ask.ancestors) }
  pinned
}

// Finds the youngest request that could never be met. A deadlock is found as soon as it forms, so
// that's the one that caused it.
fn Scheduler.find_deadlocked(self) -> Waiter? {
  claim if result is some(found) {
    @queue.nested.has(found) and @is_youngest_in_deadlock(found)
  } else {
    @has_no_deadlock()
  }

  lost = @held_for_good(no_threads)
  @queue.nested.last_where(waiter => not @fits_beside(waiter.ask, lost))
}

// Returns the threads that would still be pinned once every request that can be met has been, if
// those in `kept` never came back.
fn Scheduler.held_for_good(self, kept: ThreadSet) -> ThreadSet {
  claim @is_deadlocked(result, kept)
  claim every threads: ThreadSet {
    if @is_deadlocked(threads, kept) {
      threads.is_within(result) and threads.count() <= result.count()
    }
  }

  var held = kept.union(pinned_by(@queue.nested))
  loop {
    invariant every threads: ThreadSet {
      if @is_deadlocked(threads, kept) { threads.is_within(held) }
    }

    prove every threads: ThreadSet {
      if threads.is_within(held) { threads.count() <= held.count() }
    } by {
      thread_set.part_is_no_larger(threads, held)
    }

    still_held = kept.union(@pinned_by_unmet(held))
    if still_held == held { return held }
    held = still_held
  }
}

// Returns the threads that are pinned by the requests that can't be met without those in `held`.
fn Scheduler.pinned_by_unmet(self, held: ThreadSet) -> ThreadSet {
  claim every thread: Thread { result.has(thread) == @waits_on(thread, held) }

  var pinned = no_threads
  for waiter in @queue.nested {
    if not @fits_beside(waiter.ask, held) { pinned = pinned.union(waiter.ask.ancestors) }
  }

  pinned
}

// Finds a nested request that the oldest can't do without, and that can start now.
fn Scheduler.find_unblocker(self, oldest: Ask, now: Micros) -> Waiter? {
  proved require @has_no_deadlock() and oldest.needed <= @size
  claim if result is some(found) {
    @can_unblock(found, oldest, now)
  } else {
    not @is_stuck(oldest) or @queue.nested.any(waiter => @awaits_working_teams(waiter.ask))
  }

  if @fits_beside(oldest, pinned_by(@queue.nested)) { return none }
  proof thread_set.part_is_no_larger(pinned_by(@queue.nested), no_threads)
  prove @queue.nested.any(waiter => not @is_stuck(waiter.ask))
    or @is_deadlocked(pinned_by(@queue.nested), no_threads)
  if @queue.nested.all(waiter => waiter.ask.needed > @idle.count()) { return none }
  needed = @needed_by(oldest, now, :first_ready)
  if needed.last() is some(last) and @has_threads_for(last, now) { return last }

  prove @queue.nested.any(waiter => @awaits_working_teams(waiter.ask))
    or every waiter in @queue.nested { not needed.has(waiter) or @is_stuck(waiter.ask) }
  prove @queue.nested.any(waiter => @awaits_working_teams(waiter.ask)) or every rest: ThreadSet {
    if (every waiter in @queue.nested {
      waiter.ask.ancestors.is_within(rest) or needed.has(waiter)
    }) {
      @is_deadlocked(pinned_by(@queue.nested), rest)
    }
  }

  none
}

// How far to go on listing requests. Each costs a search, so it's worth stopping early.
type Until = first_ready | the_end

// Returns the nested requests that have to be served before the oldest can be. As many as possible
// are left waiting, the longest first, since they could take the threads that the others need.
fn Scheduler.needed_by(self, oldest: Ask, now: Micros, until: Until) -> List<Waiter> {
  proved require @has_no_deadlock() and oldest.needed <= @size
  claim every job in result { @queue.nested.has(job) and @is_way_out(job.ask, oldest, now) }

  // Only the last can be ready, if the list was to stop there.
  claim if until is :first_ready {
    every job in result { @lacks_threads(job, now) or result.last() == job }
  }

  // Unless it did stop, the oldest can do without the teams of all the rest.
  claim (until is :first_ready and result.last() is some(last) and not @lacks_threads(last, now))
    or any rest: ThreadSet {
      @can_do_without(rest, oldest) and every waiter in @queue.nested {
        waiter.ask.ancestors.is_within(rest) or result.has(waiter)
      }
    }

  prove every threads: ThreadSet {
    if threads.is_within(no_threads) { threads.count() == 0 }
  }

  by_length = @queue.nested.sorted_by(waiter => waiter.ask.end(now))
  var kept = no_threads, needed = List<Waiter>()
  for at, waiter in reverse by_length {
    invariant @can_do_without(kept, oldest)
    invariant every next in by_length[..at] { @is_pinned_by_no_shorter(kept, next.ask, now) }
    invariant every done in by_length[at..] {
      done.ask.ancestors.is_within(kept) or needed.has(done)
    }

    invariant every job in needed { @queue.nested.has(job) and @is_way_out(job.ask, oldest, now) }
    invariant until is :the_end or every job in needed { @lacks_threads(job, now) }

    // The first test only saves time.
    more = kept.union(waiter.ask.ancestors)
    if @fits_beside(oldest, more) and @fits_beside(oldest, @held_for_good(more)) {
      kept = more
    } else {
      needed.push(waiter)
      if until is :first_ready and @has_threads_for(waiter, now) { return needed }
    }
  }

  needed
}
