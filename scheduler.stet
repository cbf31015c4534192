// Decides who gets which threads, and when. It's plain data with no waits, so tests can step
// through it.
//
// After any change, call `next` until it returns none. `choose` has the order in which that tries
// things, and the parts have the rules for each.

part scheduler_deadlocks, scheduler_giving_way, scheduler_jumping, scheduler_terms

import ./thread_set { Thread, ThreadCount, ThreadSet, no_threads }
import ./waiters { Queue, Waiter }

// Names a request, and then its team. A lower ticket is an older request.
pub type Ticket = Int

// A length of time, or a reading of the monotonic clock.
pub type Micros = Int where 0 <= it <= 1 << 60

// When a team is to have ended, if neither it nor any of its ancestors has declared a length.
pub const open_ended: Int = Int.max_value()

// Asks for at least `needed` threads, and at most `wanted`. A nested request's own thread joins its
// team without being lent, so it isn't counted in those. It's one of `ancestors`, which are the
// threads of all the teams that the request is nested in. `ends_by` is when the first of those
// teams is due.
pub data Ask {
  needed: Size,
  wanted: Size,
  ancestors: ThreadSet = no_threads,
  length: Micros? = none,
  ends_by: Int = open_ended,
} where needed <= wanted

// Whether the scheduler needn't hear of a request, since it could be lent nothing, and its length
// couldn't let another job jump.
pub fn Ask.is_moot(self, pool_size: ThreadCount) -> Bool {
  (@wanted == 0 and @length is none) or (@needed == 0 and @ancestors.count() == pool_size)
}

// When a request would end, in judging whether it may pass. Its ancestors' lengths include it, but
// say nothing of it once the first of them is overdue.
fn Ask.end(self, now: Micros) -> Int {
  inherited = if @ends_by >= now { @ends_by } else { open_ended }
  if @length is some(length) { min(now + length, inherited) } else { inherited }
}

// `family` is the threads that are lent, and those of the team's ancestors. Their lengths include
// the team, so it `ends_by` the time that they're due, even if its own length is longer.
pub data Grant { ticket: Ticket, lent: ThreadSet, family: ThreadSet, ends_by: Int }

pub type Decision = start(Grant) | refuse(Ticket, Refusal)
pub type Refusal = deadlock | would_delay

// A running team. `due` is when it ends, if it declared a length of its own. If a length is what
// let it jump the queue, `passed` is the request that was the oldest.
type Lease { grant: Grant, due: Int?, passed: Ticket? }

pub type Scheduler {
  pub readonly size: ThreadCount,
  pub readonly idle: ThreadSet,
  leases: List<Lease> = [],
  queue: Queue = Queue.new(),
}
  // Each of the pool's threads is either idle or lent to just one team, and no other thread is.
  claim every thread: Thread {
    Int(@idle.has(thread)) + @leases.count(lease => lease.grant.lent.has(thread))
      == Int(thread < @size)
  }
  // A ticket names just one request or team.
  claim every lease in @leases { @queue.has_let_go_of(lease.grant.ticket) }
  claim every later in 0..@leases.size {
    every earlier in 0..later { @leases[earlier].grant.ticket != @leases[later].grant.ticket }
  }
  // No request that's waiting needs its ancestors' threads.
  claim every waiter: Waiter {
    if @queue.has(waiter) { waiter.ask.needed + waiter.ask.ancestors.count() <= @size }
  }
  // Only starting or ending a team changes what's recorded of the running ones.
  claim every pub method except [next, release] { @leases == old @leases and @idle == old @idle }

pub fn Scheduler.new(size: ThreadCount) -> Scheduler {
  Scheduler { size, idle: ThreadSet.below(size) }
}

// Queues a request, or returns none if it couldn't be met while its ancestors hold their threads.
pub fn Scheduler.submit(edit self, ask: Ask) -> Ticket? {
  claim (result is none) == (ask.needed + ask.ancestors.count() > @size)

  // It's queued just as it was made, and as the youngest.
  claim every waiter: Waiter {
    @queue.has(waiter)
      == ((old @queue).has(waiter) or (result == waiter.ticket and waiter.ask == ask))
  }

  claim every waiter: Waiter {
    if result is some(ticket) and (old @queue).has(waiter) { waiter.ticket < ticket }
  }

  if not @fits_beside(ask, ask.ancestors) { return none }
  @queue.push(ask)
}

// Drops a request from the queue, if it's there.
pub fn Scheduler.withdraw(edit self, ticket: Ticket) {
  claim @queue.has_lost_only(ticket, old @queue)

  @queue.withdraw(ticket)
}

// Takes back the threads of a team that has ended, and returns them.
pub fn Scheduler.release(edit self, ticket: Ticket) -> ignorable ThreadSet {
  claim (old @leases).any(lease => lease.grant.ticket == ticket and lease.grant.lent == result)
  claim every lease: Lease {
    @leases.has(lease) == ((old @leases).has(lease) and lease.grant.ticket != ticket)
  }

  claim identical(@queue, old @queue)

  at = @leases.find_where(lease => lease.grant.ticket == ticket)
    else panic("the team isn't running")
  lent = @leases.swap_remove(at).grant.lent
  @idle = @idle.union(lent)
  lent
}

// What's to be done next. A request that starts may have been cut down to its minimum, and `passed`
// is for its lease.
type Choice = start(Waiter, passed: Ticket?) | refuse(Waiter, Refusal)

// Tries each way of moving the queue on, in order. Until the oldest request can start, the idle
// threads are kept for it, and only lent to a request that won't delay it.
fn Scheduler.choose(self, now: Micros) -> Choice? {
  // It only chooses a request that's waiting.
  claim if result is some(:start(chosen, _) | :refuse(chosen, _)) {
    @any_waiter(waiter => waiter.ticket == chosen.ticket)
  }

  // 1. The oldest starts.
  oldest = try @queue.oldest()
  if oldest.ask.needed <= @idle.count() { return :start(oldest, none) }

  // 2. A nested request jumps, unless it's put off until step 6.
  jumper = @find_nested_jumper(oldest.ask, now)
  if jumper is some(:ready(job)) { return @send_ahead(job, oldest, now) }

  // 3. An outside request jumps.
  if @find_outside_jumper(oldest.ask, now) is some(job) { return :start(job, oldest.ticket) }

  // 4. A request is refused, since its wait could make a job that has jumped late.
  if @find_overstaying(oldest, now) is some(job) { return :refuse(job, :would_delay) }

  // 5. A request is refused, since it could never be met.
  if @find_deadlocked() is some(job) { return :refuse(job, :deadlock) }

  // 6. The request that was put off jumps after all.
  if jumper is some(:put_off(job)) { return @send_ahead(job, oldest, now) }

  // 7. A nested request goes first, since the oldest can't start until it has been served.
  @send_ahead(try @find_unblocker(oldest.ask, now), oldest, now)
}

// Chooses to start a nested request ahead of the oldest, or else one that's before it in line. If
// that could hold up another team, or an older request under its own, it gets just its minimum.
fn Scheduler.send_ahead(self, chosen: Waiter, oldest: Waiter, now: Micros) -> Choice {
  proved require oldest.ask.needed <= @size and @may_go_first(chosen, oldest.ask, now)

  job = @first_in_line(chosen, oldest.ask, now)
  prove @may_go_first(job, oldest.ask, now)

  // One that declared no length, and goes first only to unblock the oldest, may still wait later.
  may_jump = @may_jump(job.ask, oldest.ask, now)
  is_by_length = @fits_beside(oldest.ask, oldest.ask.ancestors.union(job.ask.ancestors))
    and (job.ask.length is not none or may_jump)
  is_limited = job.ask.wanted > job.ask.needed
    and ((job.ask.needed == 0 and not may_jump)
      or @would_hold_up_a_team(job.ask, oldest.ask, now)
      or @queue.nested.any(other => @keeps_short(job, other, @idle.count(), now)))
  ask = if is_limited { Ask { ..job.ask, wanted: job.ask.needed } } else { job.ask }
  :start(Waiter { ..job, ask }, if is_by_length { oldest.ticket } else { none })
}

// Makes the decision that `choose` finds, if there is one. The passing of time never lets a request
// jump, or leaves the queue stuck, so there's no need for a timer.
pub fn Scheduler.next(edit self, now: Micros) -> Decision? {
  // A team is lent only idle threads, and as many as it asked for.
  claim if result is some(:start(grant)) {
    (every thread: Thread {
      if grant.lent.has(thread) { (old @idle).has(thread) and not @idle.has(thread) }
    })
      and (old self).any_waiter(
        waiter => waiter.ticket == grant.ticket
          and waiter.ask.needed <= grant.lent.count() <= waiter.ask.wanted
      )
  }

  // A team is recorded with the ancestors and the length that its request gave, but isn't due
  // after they are.
  claim if result is some(:start(grant)) {
    @leases.last() is some(lease)
      and @leases == old @leases + [lease]
      and lease.grant == grant
      and (old self).any_waiter(waiter => is_record_of(lease, waiter, now))
  } else {
    @leases == old @leases
  }

  // A request leaves the queue just when it's started or refused.
  claim match result {
    some(:start(grant)) => @queue.has_lost_only(grant.ticket, old @queue)
    some(:refuse(ticket, _)) => @queue.has_lost_only(ticket, old @queue)
    none => identical(self, old self)
  }

  // The oldest request starts as soon as it can.
  claim if (old @queue).oldest() is some(first) and first.ask.needed <= (old @idle).count() {
    result is some(:start(grant)) and grant.ticket == first.ticket
  }

  // Another is lent threads only if too few would be free for the oldest until that one has ended.
  claim if result is some(:start(grant))
      and (old @queue).oldest() is some(first)
      and grant.ticket != first.ticket
      and grant.lent.count() > 0 {
    (old self).any_waiter(
      job => job.ticket == grant.ticket
        and ((old self).must_wait_out(first.ask, job.ask, now)
          or (old self).is_way_out(job.ask, first.ask, now))
    )
  }

  // If it passes by its length, it doesn't delay another team's nested request either.
  claim if result is some(:start(grant))
      and (old @queue).oldest() is some(first)
      and grant.ticket != first.ticket
      and grant.lent.count() > 0 {
    (old self).any_waiter(
      job => job.ticket == grant.ticket
        and (@needs_ancestors_of(first.ask, job.ask)
          or (old self).is_way_out(job.ask, first.ask, now)
          or (old self).spares_other_teams(job.ask, first.ask, now))
    )
  }

  // Whatever lets it pass, it delays no such request with threads that it only prefers.
  claim if result is some(:start(grant))
      and (old @queue).oldest() is some(first)
      and grant.ticket != first.ticket {
    (old self).any_waiter(
      job => job.ticket == grant.ticket
        and (grant.lent.count() == job.ask.needed
          or (old self).spares_other_teams(job.ask, first.ask, now))
    )
  }

  // Nor does it delay an older request under its own outside team that's short of threads, except
  // with its minimum, and only if that team's working nested teams wouldn't free enough.
  claim if result is some(:start(grant)) and grant.lent.count() > 0 {
    every job in old @queue.nested {
      every elder in old @queue.nested {
        if job.ticket == grant.ticket and (old self).competes_with(job, elder, now) {
          grant.lent.count() == job.ask.needed
            and not (old self).awaits_teams_around(job.ask, elder.ask)
        }
      }
    }
  }

  // A team is marked as having passed the oldest just when its length is what let it.
  claim if result is some(:start(grant))
      and (old @queue).oldest() is some(first)
      and @leases.last() is some(lease) {
    (old self).any_waiter(
      job => job.ticket == grant.ticket
        and lease.passed
          == if job.ticket == first.ticket
              or (job.ask.length is none and not (old self).delays_nobody(job.ask, first.ask, now))
              or @needs_ancestors_of(first.ask, job.ask) {
                none
              } else {
                some(first.ticket)
              }
    )
  }

  // A nested request isn't left waiting if it needs no threads, or behind a request that needs its
  // ancestors' threads, or where it could make a job that has jumped the queue late. In the last
  // two cases, it may still give way to an older request under its own outside team.
  claim if result is none and @queue.oldest() is some(first) {
    every waiter in @queue.nested {
      waiter.ask.needed > 0
        and (@lacks_threads(waiter, now) or not @needs_ancestors_of(first.ask, waiter.ask))
        and not @keeps_jumper_waiting(waiter, first.ticket, now)
    }
  }

  // Nor is one left waiting beside enough idle threads if it would delay nobody, unless it has to
  // give way.
  claim if result is none and @queue.oldest() is some(first) {
    every waiter in @queue.nested {
      @lacks_threads(waiter, now) or not @delays_nobody(waiter.ask, first.ask, now)
    }
  }

  // Such a request is never refused as one that would delay. Another is only refused ahead of it if
  // it competes with an older request under its own outside team.
  claim if result is some(:refuse(ticket, reason)) and (old @queue).oldest() is some(first) {
    every waiter in old @queue.nested {
      if waiter.ask.needed <= @idle.count()
          and (old self).delays_nobody(waiter.ask, first.ask, now) {
        (ticket != waiter.ticket or reason is not :would_delay)
          and (old @queue.nested).any(elder => (old self).competes_with(waiter, elder, now))
      }
    }
  }

  // No requests are left in a deadlock, and at least one is only waiting for working teams.
  claim if result is none { @has_no_deadlock() }
  claim if result is none and @queue.oldest() is some(first) {
    @awaits_working_teams(first.ask)
      or @queue.nested.any(waiter => @awaits_working_teams(waiter.ask))
  }

  // Only a nested request that needs threads is refused, and only for the reason that's given. It's
  // a deadlock if it needs threads that would never come back. The youngest such request goes.
  claim if result is some(:refuse(ticket, reason)) {
    (old @queue).oldest() is some(first) and any refused in old @queue.nested {
      refused.ticket == ticket and refused.ask.needed > 0 and match reason {
        :would_delay => (old self).keeps_jumper_waiting(refused, first.ticket, now)
        :deadlock => (old self).is_youngest_in_deadlock(refused)
      }
    }
  }

  match try @choose(now) {
    :start(waiter, passed) => {
      @queue.withdraw(waiter.ticket)
      :start(@lend(waiter, now, passed))
    }
    :refuse(waiter, reason) => {
      @queue.withdraw(waiter.ticket)
      :refuse(waiter.ticket, reason)
    }
  }
}

// The lowest threads go first, so that the same few are reused while they're still awake.
fn Scheduler.lend(edit self, waiter: Waiter, now: Micros, passed: Ticket?) -> Grant {
  proved require @is_about_to_start(waiter.ticket)

  lent = @idle.lowest(waiter.ask.wanted)
  due = waiter.ask.length.map(length => min(now + length, waiter.ask.ends_by))
  family = lent.union(waiter.ask.ancestors)
  grant = Grant { ticket: waiter.ticket, lent, family, ends_by: due else waiter.ask.ends_by }
  @idle = @idle.without(lent)
  @leases.push(Lease { grant, due, passed })
  grant
}

// Whether there are enough threads for a request if those in `held` aren't available.
fn Scheduler.fits_beside(self, ask: Ask, held: ThreadSet) -> Bool {
  ask.needed <= @size - held.count()
}
