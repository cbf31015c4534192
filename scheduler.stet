// Decides who gets which threads, and when. It's plain data with no waits, so tests can step
// through it.
//
// After any change, call `next` until it returns none.

part scheduler_terms

import ./thread_set { Thread, ThreadCount, ThreadSet, no_threads }
import ./waiters { Queue, Waiter }

// Names a request, and then its team. A lower ticket is an older request.
pub type Ticket = Int

// A length of time, or a reading of the monotonic clock.
pub type Micros = Int where 0 <= it <= 1 << 60

// When a team is to have ended, if neither it nor any of its ancestors has declared a length.
pub const open_ended: Int = Int.max_value()

// Asks for at least `needed` threads, and at most `wanted`. A nested request's own thread joins its
// team without being lent, so it isn't counted in those. It's one of `ancestors`, which are the
// threads of all the teams that the request is nested in. `ends_by` is when the first of those
// teams is due.
pub data Ask {
  needed: Size,
  wanted: Size,
  ancestors: ThreadSet = no_threads,
  length: Micros? = none,
  ends_by: Int = open_ended,
} where needed <= wanted

// Whether the scheduler needn't hear of a request, since it could be lent nothing, and its length
// couldn't let another job jump.
pub fn Ask.is_moot(self, pool_size: ThreadCount) -> Bool {
  (@wanted == 0 and @length is none) or (@needed == 0 and @ancestors.count() == pool_size)
}

// When a request would end, in judging whether it may pass. Its ancestors' lengths include it, but
// say nothing of it once the first of them is overdue.
fn Ask.end(self, now: Micros) -> Int {
  inherited = if @ends_by >= now { @ends_by } else { open_ended }
  if @length is some(length) { min(now + length, inherited) } else { inherited }
}

// `family` is the threads that are lent, and those of the team's ancestors. Their lengths include
// the team, so it `ends_by` the time that they're due, even if its own length is longer.
pub data Grant { ticket: Ticket, lent: ThreadSet, family: ThreadSet, ends_by: Int }

pub type Decision = start(Grant) | refuse(Ticket, Refusal)
pub type Refusal = deadlock | would_delay

// A running team. `due` is when it ends, if it declared a length of its own. If a length is what
// let it jump the queue, `passed` is the request that was the oldest.
type Lease { grant: Grant, due: Int?, passed: Ticket? }

pub type Scheduler {
  pub readonly size: ThreadCount,
  pub readonly idle: ThreadSet,
  leases: List<Lease> = [],
  queue: Queue = Queue.new(),
}
  // Each of the pool's threads is either idle or lent to just one team, and no other thread is.
  claim every thread: Thread {
    Int(@idle.has(thread)) + @leases.count(lease => lease.grant.lent.has(thread))
      == Int(thread < @size)
  }
  // A ticket names just one request or team.
  claim every lease in @leases { @queue.has_let_go_of(lease.grant.ticket) }
  claim every later in 0..@leases.size {
    every earlier in 0..later { @leases[earlier].grant.ticket != @leases[later].grant.ticket }
  }
  // No request that's waiting needs its ancestors' threads.
  claim every waiter: Waiter {
    if @queue.has(waiter) { waiter.ask.needed + waiter.ask.ancestors.count() <= @size }
  }
  // Only starting or ending a team changes what's recorded of the running ones.
  claim every pub method except [next, release] { @leases == old @leases and @idle == old @idle }

pub fn Scheduler.new(size: ThreadCount) -> Scheduler {
  Scheduler { size, idle: ThreadSet.below(size) }
}

// Queues a request, or returns none if it couldn't be met while its ancestors hold their threads.
pub fn Scheduler.submit(edit self, ask: Ask) -> Ticket? {
  claim (result is none) == (ask.needed + ask.ancestors.count() > @size)

  // It's queued just as it was made, and as the youngest.
  claim every waiter: Waiter {
    @queue.has(waiter)
      == ((old @queue).has(waiter) or (result == waiter.ticket and waiter.ask == ask))
  }

  claim every waiter: Waiter {
    if result is some(ticket) and (old @queue).has(waiter) { waiter.ticket < ticket }
  }

  if not @fits_beside(ask, ask.ancestors) { return none }
  @queue.push(ask)
}

// Drops a request from the queue, if it's there.
pub fn Scheduler.withdraw(edit self, ticket: Ticket) {
  claim @queue.has_lost_only(ticket, old @queue)

  @queue.withdraw(ticket)
}

// Takes back the threads of a team that has ended, and returns them.
pub fn Scheduler.release(edit self, ticket: Ticket) -> ignorable ThreadSet {
  claim (old @leases).any(lease => lease.grant.ticket == ticket and lease.grant.lent == result)
  claim every lease: Lease {
    @leases.has(lease) == ((old @leases).has(lease) and lease.grant.ticket != ticket)
  }

  claim identical(@queue, old @queue)

  at = @leases.find_where(lease => lease.grant.ticket == ticket)
    else panic("the team isn't running")
  lent = @leases.swap_remove(at).grant.lent
  @idle = @idle.union(lent)
  lent
}

// Starts the oldest request if there are enough threads for it. Until there are, the idle ones are
// kept for it, and only lent to a request that won't delay it. The passing of time never lets a
// request jump, or leaves the queue stuck, so there's no need for a timer.
pub fn Scheduler.next(edit self, now: Micros) -> Decision? {
  // A team is lent only idle threads, and as many as it asked for.
  claim if result is some(:start(grant)) {
    (every thread: Thread {
      if grant.lent.has(thread) { (old @idle).has(thread) and not @idle.has(thread) }
    })
      and (old self).any_waiter(
        waiter => waiter.ticket == grant.ticket
          and waiter.ask.needed <= grant.lent.count() <= waiter.ask.wanted
      )
  }

  // A team is recorded with the ancestors and the length that its request gave, but isn't due
  // after they are.
  claim if result is some(:start(grant)) {
    @leases.last() is some(lease)
      and @leases == old @leases + [lease]
      and lease.grant == grant
      and (old self).any_waiter(waiter => is_record_of(lease, waiter, now))
  } else {
    @leases == old @leases
  }

  // A request leaves the queue just when it's started or refused.
  claim match result {
    some(:start(grant)) => @queue.has_lost_only(grant.ticket, old @queue)
    some(:refuse(ticket, _)) => @queue.has_lost_only(ticket, old @queue)
    none => identical(self, old self)
  }

  // The oldest request starts as soon as it can.
  claim if (old @queue).oldest() is some(first) and first.ask.needed <= (old @idle).count() {
    result is some(:start(grant)) and grant.ticket == first.ticket
  }

  // Another is lent threads only if too few would be free for the oldest until that one has ended.
  claim if result is some(:start(grant))
      and (old @queue).oldest() is some(first)
      and grant.ticket != first.ticket
      and grant.lent.count() > 0 {
    (old self).any_waiter(
      job => job.ticket == grant.ticket
        and ((old self).must_wait_out(first.ask, job.ask, now)
          or (old self).is_way_out(job.ask, first.ask, now))
    )
  }

  // If it passes by its length, it doesn't delay another team's nested request either.
  claim if result is some(:start(grant))
      and (old @queue).oldest() is some(first)
      and grant.ticket != first.ticket
      and grant.lent.count() > 0 {
    (old self).any_waiter(
      job => job.ticket == grant.ticket
        and (@needs_ancestors_of(first.ask, job.ask)
          or (old self).is_way_out(job.ask, first.ask, now)
          or (old self).spares_other_teams(job.ask, first.ask, now))
    )
  }

  // Whatever lets it pass, it delays no such request with threads that it only prefers.
  claim if result is some(:start(grant))
      and (old @queue).oldest() is some(first)
      and grant.ticket != first.ticket {
    (old self).any_waiter(
      job => job.ticket == grant.ticket
        and (grant.lent.count() == job.ask.needed
          or (old self).spares_other_teams(job.ask, first.ask, now))
    )
  }

  // Nor does it delay an older request under its own outside team that's short of threads, except
  // with its minimum, and only if that team's working nested teams wouldn't free enough.
  claim if result is some(:start(grant)) and grant.lent.count() > 0 {
    every job in old @queue.nested {
      every elder in old @queue.nested {
        if job.ticket == grant.ticket and (old self).competes_with(job, elder, now) {
          grant.lent.count() == job.ask.needed
            and not (old self).awaits_teams_around(job.ask, elder.ask)
        }
      }
    }
  }

  // A team is marked as having passed the oldest just when its length is what let it.
  claim if result is some(:start(grant))
      and (old @queue).oldest() is some(first)
      and @leases.last() is some(lease) {
    (old self).any_waiter(
      job => job.ticket == grant.ticket
        and lease.passed
          == if job.ticket == first.ticket
              or (job.ask.length is none and not (old self).delays_nobody(job.ask, first.ask, now))
              or @needs_ancestors_of(first.ask, job.ask) {
                none
              } else {
                some(first.ticket)
              }
    )
  }

  // A nested request isn't left waiting if it needs no threads, or behind a request that needs its
  // ancestors' threads, or where it could make a job that has jumped the queue late. In the last
  // two cases, it may still give way to an older request under its own outside team.
  claim if result is none and @queue.oldest() is some(first) {
    every waiter in @queue.nested {
      waiter.ask.needed > 0
        and (@lacks_threads(waiter, now) or not @needs_ancestors_of(first.ask, waiter.ask))
        and not @keeps_jumper_waiting(waiter, first.ticket, now)
    }
  }

  // Nor is one left waiting or refused beside enough idle threads, if it would delay nobody. One
  // that could only delay an older request under its outside team isn't refused for that, and only
  // waits if it has to give way.
  claim if result is not some(:start(_)) and (old @queue).oldest() is some(first) {
    every waiter in old @queue.nested {
      waiter.ask.needed > @idle.count()
        or not (old self).delays_nobody(waiter.ask, first.ask, now)
        or (result != some(:refuse(waiter.ticket, :would_delay))
          and (old @queue.nested).any(elder => (old self).competes_with(waiter, elder, now)))
    }
  }

  claim if result is none and @queue.oldest() is some(first) {
    every waiter in @queue.nested {
      @lacks_threads(waiter, now) or not @delays_nobody(waiter.ask, first.ask, now)
    }
  }

  // No requests are left in a deadlock, and at least one is only waiting for working teams.
  claim if result is none { @has_no_deadlock() }
  claim if result is none and @queue.oldest() is some(first) {
    @awaits_working_teams(first.ask)
      or @queue.nested.any(waiter => @awaits_working_teams(waiter.ask))
  }

  // Only a nested request that needs threads is refused, and only for the reason that's given. It's
  // a deadlock if it needs threads that would never come back. The youngest such request goes.
  claim if result is some(:refuse(ticket, reason)) {
    (old @queue).oldest() is some(first) and any refused in old @queue.nested {
      refused.ticket == ticket and refused.ask.needed > 0 and match reason {
        :would_delay => (old self).keeps_jumper_waiting(refused, first.ticket, now)
        :deadlock => (old self).is_youngest_in_deadlock(refused)
      }
    }
  }

  oldest = try @queue.oldest()
  if oldest.ask.needed <= @idle.count() {
    @queue.withdraw(oldest.ticket)
    return @lend(oldest, now, none)
  }

  // The youngest may have just arrived, and isn't waiting if it's about to be started or refused.
  // So a request that would have to give way but for that one is put off until that's known.
  nested_jumper = @find_nested_jumper(oldest.ask, @queue.nested, now)
  if nested_jumper is not none
      and @find_nested_jumper(oldest.ask, @queue.nested[..@queue.nested.size - 1], now)
        is some(jumper) {
    first = @first_in_line(jumper, oldest.ask, now)
    prove @may_go_first(first, oldest.ask, now)
    return @lend_ahead_of(oldest, first, now)
  }

  if @take_outside_jumper(oldest.ask, now) is some(jumper) {
    return @lend(jumper, now, oldest.ticket)
  }

  pinned = pinned_by(@queue.nested)
  if @leases.any(job => job.passed == oldest.ticket)
      and @queue.nested.find_where(waiter => @would_overstay(waiter, oldest, pinned, now))
        is some(at) {
    return :refuse(@queue.take_nested(at).ticket, :would_delay)
  }

  if @find_deadlocked() is some(at) { return :refuse(@queue.take_nested(at).ticket, :deadlock) }

  chosen = nested_jumper else {
    if @fits_beside(oldest.ask, pinned) { return none }

    // The oldest can't start until some nested request has been dealt with.
    try @find_unblocker(oldest.ask, @queue.nested, now)
  }

  first = @first_in_line(chosen, oldest.ask, now)
  prove @may_go_first(first, oldest.ask, now)
  @lend_ahead_of(oldest, first, now)
}

// Finds a nested request that can start ahead of the oldest. One that needs no threads always can,
// since it can make do with its own.
fn Scheduler.find_nested_jumper(self, oldest: Ask, waiting: [Waiter], now: Micros) -> Waiter? {
  proved require every waiter in waiting { @queue.nested.has(waiter) }
  claim if result is some(found) {
    @queue.nested.has(found)
      and not @lacks_threads(found, now)
      and (found.ask.needed == 0
        or @needs_ancestors_of(oldest, found.ask)
        or @delays_nobody(found.ask, oldest, now))
  } else {
    every waiter in @queue.nested {
      waiter.ask.needed > 0
        and not (@has_threads_for(waiter, waiting, now) and @may_jump(waiter.ask, oldest, now))
    }
  }

  @queue.nested.first_where(
    waiter => waiter.ask.needed == 0
      or (waiter.ask.needed <= @idle.count()
        and @may_jump(waiter.ask, oldest, now)
        and @has_threads_for(waiter, waiting, now))
  )
}

// Whether a nested request's minimum is idle, and isn't being gathered for an older one under its
// outside team. It only gives way to one that can be met once that team's nested teams have ended,
// leaving out those that have one of the `waiting` requests in them. So that's never a deadlock.
fn Scheduler.has_threads_for(self, job: Waiter, waiting: [Waiter], now: Micros) -> Bool {
  claim if result and (every waiter in waiting { @queue.nested.has(waiter) }) {
    not @lacks_threads(job, now)
  } by {
    thread_set.part_is_no_larger(
      pinned_by(waiting).union(held_by_other_teams(job.ask, @leases)),
      pinned_by(@queue.nested).union(held_by_other_teams(job.ask, @leases)),
    )
  }

  claim if not result and waiting == @queue.nested { @lacks_threads(job, now) }
  claim result
    or job.ask.needed > @idle.count()
    or @queue.nested.any(elder => @competes_with(job, elder, now))

  idle_count = @idle.count()
  if job.ask.needed == 0 { return true }
  if job.ask.needed > idle_count { return false }
  held = pinned_by(waiting).union(held_by_other_teams(job.ask, @leases))
  not @queue.nested.any(
    other => @fits_beside(other.ask, held) and @keeps_short(job, other, idle_count, now)
  )
}

// Removes the first outside request that's short enough to start ahead of the oldest.
fn Scheduler.take_outside_jumper(edit self, oldest: Ask, now: Micros) -> Waiter? {
  proved require oldest.needed + oldest.ancestors.count() <= @size
  claim if result is some(found) {
    (old @queue).has(found)
      and found.ask.ancestors == no_threads
      and @queue.has_lost_only(found.ticket, old @queue)
      and found.ask.needed <= @idle.count()
      and found.ask.length is not none
      and not @needs_ancestors_of(oldest, found.ask)
      and (old self).delays_nobody(found.ask, oldest, now)
  } else {
    identical(self, old self)
  }

  idle_count = @idle.count()
  if idle_count == 0 { return none }
  shortest = try @queue.shortest_outside(idle_count)
  longest = try @longest_jump(shortest, oldest, now)
  jumper = try @queue.first_outside(idle_count, longest)
  proof shorter_jobs_may_jump(self, jumper.ask, outside_job(longest), oldest, now)
  @queue.withdraw(jumper.ticket)
  jumper
}

// Returns the longest length that would let an outside request jump, unless even `shortest`
// wouldn't. Such a job would end just as one of the running teams is due.
fn Scheduler.longest_jump(self, shortest: Micros, oldest: Ask, now: Micros) -> Micros? {
  claim if result is some(longest) { @may_jump(outside_job(longest), oldest, now) }

  if not @may_jump(outside_job(shortest), oldest, now) { return none }
  var lengths = @leases.filter_map(lease => Micros.of((try lease.due) - now))
  lengths.sort()
  lengths.get(lengths.partition_point(length => @may_jump(outside_job(length), oldest, now)) - 1)
}

// Only its length matters to whether an outside request would delay anybody.
fn outside_job(length: Micros) -> Ask { Ask { needed: 1, wanted: 1, length } }

// Whether there are enough threads for a request if those in `held` aren't available.
fn Scheduler.fits_beside(self, ask: Ask, held: ThreadSet) -> Bool {
  ask.needed <= @size - held.count()
}

// Whether the oldest request has to wait for `job` anyway, or `job` is too short to delay it.
fn Scheduler.may_jump(self, job: Ask, oldest: Ask, now: Micros) -> Bool {
  claim result == (@needs_ancestors_of(oldest, job) or @delays_nobody(job, oldest, now))

  not @fits_beside(oldest, oldest.ancestors.union(job.ancestors))
    or (@ends_before(job, oldest, now) and not @would_hold_up_a_team(job, oldest, now))
}

// Whether `job` could delay another team's nested request. That team might then overrun, and so
// delay the oldest. A request that only waits for its turn doesn't count, unless the oldest needs
// some such request to be served.
fn Scheduler.would_hold_up_a_team(self, job: Ask, oldest: Ask, now: Micros) -> Bool {
  claim result == not @spares_other_teams(job, oldest, now)

  pinned = pinned_by(@queue.nested).without(job.ancestors)
  is_needed = not @fits_beside(oldest, oldest.ancestors.union(pinned))
  @queue.nested.any(
    other => not other.ask.ancestors.overlaps(job.ancestors)
      and (is_needed or other.ask.needed > @idle.count())
      and not @ends_before(job, other.ask, now)
  )
}

// Whether `other` is an older request under `job`'s outside team, which needs more than
// `idle_count` threads, and which `job` could delay.
fn Scheduler.keeps_short(self, job: Waiter, other: Waiter, idle_count: Int, now: Micros) -> Bool {
  claim if idle_count == @idle.count() { result == @competes_with(job, other, now) }

  other.ticket < job.ticket
    and other.ask.needed > idle_count
    and other.ask.ancestors.overlaps(job.ask.ancestors)
    and not @ends_before(job.ask, other.ask, now)
}

// Whether another request can't start until `job` has ended, whatever `job` is lent.
fn Scheduler.ends_before(self, job: Ask, other: Ask, now: Micros) -> Bool {
  not @fits_beside(other, held_until_end_of(job, other, @leases, now))
}

// Returns the threads that another request can't have until `job` has ended: those of either one's
// ancestors, and those of teams that are due to end no sooner than `job`. Any other team might end
// at any moment.
fn held_until_end_of(job: Ask, other: Ask, leases: [Lease], now: Micros) -> ThreadSet {
  claim every thread: Thread {
    result.has(thread)
      == (other.ancestors.has(thread)
        or job.ancestors.has(thread)
        or leases.any(lease => lease.grant.family.has(thread) and outlasts(lease, job, now)))
  }

  claim result.count() >= other.ancestors.union(job.ancestors).count()

  var held = other.ancestors.union(job.ancestors)
  end = job.end(now)
  if end == open_ended { return held }
  for lease in leases {
    if lease.due is some(due) and due >= end { held = held.union(lease.grant.family) }
  }

  held
}

// Returns the threads that can't come back while these requests wait.
fn pinned_by(waiters: [Waiter]) -> ThreadSet {
  claim every thread: Thread {
    result.has(thread) == waiters.any(waiter => waiter.ask.ancestors.has(thread))
  }

  claim if waiters.is_empty() { result == no_threads }

  var pinned = no_threads
  for waiter in waiters { pinned = pinned.union(waiter.ask.ancestors) }
  pinned
}

// Finds the youngest request that could never be met. A deadlock is found as soon as it forms, so
// that's the one that caused it.
fn Scheduler.find_deadlocked(self) -> Size? {
  claim if result is some(at) {
    at < @queue.nested.size and @is_youngest_in_deadlock(@queue.nested[at])
  } else {
    @has_no_deadlock()
  }

  lost = @held_for_good(no_threads)
  @queue.nested.find_last_where(waiter => not @fits_beside(waiter.ask, lost))
}

// Returns the threads that would still be pinned once every request that can be met has been, if
// those in `kept` never came back.
fn Scheduler.held_for_good(self, kept: ThreadSet) -> ThreadSet {
  claim @is_deadlocked(result, kept)
  claim every threads: ThreadSet {
    if @is_deadlocked(threads, kept) {
      threads.is_within(result) and threads.count() <= result.count()
    }
  }

  var held = kept.union(pinned_by(@queue.nested))
  loop {
    invariant every threads: ThreadSet {
      if @is_deadlocked(threads, kept) { threads.is_within(held) }
    }

    prove every threads: ThreadSet {
      if threads.is_within(held) { threads.count() <= held.count() }
    } by {
      thread_set.part_is_no_larger(threads, held)
    }

    still_held = kept.union(@pinned_by_unmet(held))
    if still_held == held { return held }
    held = still_held
  }
}

// Returns the threads that are pinned by the requests that can't be met without those in `held`.
fn Scheduler.pinned_by_unmet(self, held: ThreadSet) -> ThreadSet {
  claim every thread: Thread { result.has(thread) == @waits_on(thread, held) }

  var pinned = no_threads
  for waiter in @queue.nested {
    if not @fits_beside(waiter.ask, held) { pinned = pinned.union(waiter.ask.ancestors) }
  }

  pinned
}

// Whether a request that can't start yet is inside a job that passed the oldest by its length, and
// would wait for more than that job's other nested teams. No length could have allowed for that.
// Giving way to an older request counts as waiting for those teams, but waiting for a turn doesn't.
fn Scheduler.would_overstay(
  self,
  waiter: Waiter,
  oldest: Waiter,
  pinned: ThreadSet,
  now: Micros,
) -> Bool {
  @leases.any(
    job => job.passed == oldest.ticket
      and job.grant.lent.overlaps(waiter.ask.ancestors)
      and if @has_threads_for(waiter, @queue.nested, now) {
        not @may_jump(waiter.ask, oldest.ask, now)
      } else {
        waiter.ask.needed > @idle.union(held_within(job.grant, @leases).without(pinned)).count()
      }
  )
}

// Returns the threads that are lent to a job, or to a team that's nested in it.
fn held_within(job: Grant, leases: [Lease]) -> ThreadSet {
  claim every thread: Thread {
    result.has(thread)
      == leases.any(lease => lease.grant.lent.has(thread) and job.lent.overlaps(lease.grant.family))
  }

  var held = no_threads
  for lease in leases {
    if job.lent.overlaps(lease.grant.family) { held = held.union(lease.grant.lent) }
  }

  held
}

// Returns the threads that are lent under any outside team but the one that a request is nested in.
fn held_by_other_teams(ask: Ask, leases: [Lease]) -> ThreadSet {
  claim every thread: Thread {
    result.has(thread) == leases.any(
      lease => lease.grant.lent.has(thread) and not ask.ancestors.overlaps(lease.grant.family)
    )
  }

  var held = no_threads
  for lease in leases {
    if not ask.ancestors.overlaps(lease.grant.family) { held = held.union(lease.grant.lent) }
  }

  held
}

// Finds a nested request among the `candidates` that the oldest can't do without, and that can
// start now. The others are left waiting, the longest first, since they could take the threads that
// such a request needs.
fn Scheduler.find_unblocker(self, oldest: Ask, candidates: [Waiter], now: Micros) -> Waiter? {
  proved require @has_no_deadlock() and oldest.needed <= @size
  claim if result is some(found) {
    candidates.has(found) and @can_unblock(found, oldest, now)
  } else if candidates == @queue.nested {
    not @is_stuck(oldest) or @queue.nested.any(waiter => @awaits_working_teams(waiter.ask))
  }

  prove every threads: ThreadSet {
    if threads.is_within(no_threads) { threads.count() == 0 }
  } by {
    thread_set.part_is_no_larger(threads, no_threads)
  }

  prove @queue.nested.any(waiter => not @is_stuck(waiter.ask))
    or @is_deadlocked(pinned_by(@queue.nested), no_threads)
  if candidates.all(waiter => waiter.ask.needed > @idle.count()) { return none }
  by_length = @queue.nested.sorted_by(waiter => waiter.ask.end(now))
  var kept = no_threads
  for at, waiter in reverse by_length {
    invariant @can_do_without(kept, oldest)
    invariant every next in by_length[..at] { @is_pinned_by_no_shorter(kept, next.ask, now) }
    invariant every done in by_length[at..] {
      done.ask.ancestors.is_within(kept) or @lacks_threads(done, now) or not candidates.has(done)
    }

    more = kept.union(waiter.ask.ancestors)
    if @fits_beside(oldest, @held_for_good(more)) {
      kept = more
    } else if candidates.has(waiter) and @has_threads_for(waiter, @queue.nested, now) {
      return waiter
    }
  }

  prove every waiter in @queue.nested {
    every job: Ask {
      if @awaits_teams_around(job, waiter.ask) { not @is_stuck(waiter.ask) }
    }
  }

  prove if candidates == @queue.nested {
    every waiter in @queue.nested {
      waiter.ask.ancestors.is_within(kept) or @lacks_threads(waiter, now)
    }
  }

  prove candidates != @queue.nested
    or @queue.nested.any(waiter => @awaits_working_teams(waiter.ask))
    or @is_deadlocked(pinned_by(@queue.nested), kept)
  none
}

// Returns `job`, unless it would take threads from an older request under its outside team that can
// now go first too. Otherwise that one could lose its threads each time that they had been
// gathered.
fn Scheduler.first_in_line(self, job: Waiter, oldest: Ask, now: Micros) -> Waiter {
  proved require oldest.needed <= @size
  claim result == job or @can_unblock(result, oldest, now)

  if job.ask.needed == 0 { return job }
  var first = job
  while @find_ready_elder(first, oldest, now) is some(elder) { first = elder }

  first
}

// Finds the first older request under `job`'s outside team that `job` would leave short of threads,
// and that the oldest can't do without.
fn Scheduler.find_ready_elder(self, job: Waiter, oldest: Ask, now: Micros) -> Waiter? {
  proved require oldest.needed <= @size
  claim if result is some(found) { @can_unblock(found, oldest, now) }

  idle_count = @idle.count()
  elders = @queue.nested.filter(
    other => other.ask.needed <= idle_count
      and @keeps_short(job, other, idle_count - job.ask.wanted, now)
  )
  if elders.is_empty() or @find_deadlocked() is not none { return none }
  if @find_unblocker(oldest, elders, now) is none { return none }

  // Those that have been giving way still do, since `job` needn't wait.
  others = @queue.nested.filter(other => other.ticket != job.ticket)
  for elder in elders {
    if @has_threads_for(elder, others, now)
        and @find_unblocker(oldest, [elder], now) is some(found) {
      return found
    }
  }

  none
}

// Starts a nested request. If it could hold up another team, or an older request under its own, it
// gets just the threads that it needs.
fn Scheduler.lend_ahead_of(edit self, oldest: Waiter, jumper: Waiter, now: Micros) -> Decision {
  proved require @queue.nested.has(jumper)

  // One that declared no length, and goes first only to unblock the oldest, may still wait later.
  may_jump = @may_jump(jumper.ask, oldest.ask, now)
  is_by_length = @fits_beside(oldest.ask, oldest.ask.ancestors.union(jumper.ask.ancestors))
    and (jumper.ask.length is not none or may_jump)
  is_limited = jumper.ask.wanted > jumper.ask.needed
    and ((jumper.ask.needed == 0 and not may_jump)
      or @would_hold_up_a_team(jumper.ask, oldest.ask, now)
      or @queue.nested.any(other => @keeps_short(jumper, other, @idle.count(), now)))
  ask = if is_limited { Ask { ..jumper.ask, wanted: jumper.ask.needed } } else { jumper.ask }
  @queue.withdraw(jumper.ticket)
  @lend(Waiter { ..jumper, ask }, now, if is_by_length { oldest.ticket } else { none })
}

// The lowest threads go first, so that the same few are reused while they're still awake.
fn Scheduler.lend(edit self, waiter: Waiter, now: Micros, passed: Ticket?) -> Decision {
  proved require @is_about_to_start(waiter.ticket)

  lent = @idle.lowest(waiter.ask.wanted)
  due = waiter.ask.length.map(length => min(now + length, waiter.ask.ends_by))
  family = lent.union(waiter.ask.ancestors)
  grant = Grant { ticket: waiter.ticket, lent, family, ends_by: due else waiter.ask.ends_by }
  @idle = @idle.without(lent)
  @leases.push(Lease { grant, due, passed })
  :start(grant)
}
