// Checks each of the scheduler's decisions against the rules, on a plain tree of teams. It shares
// none of the scheduler's reasoning: it works out when each thread could be free, and compares.

import random
import ../../scheduler { Ask, Grant, Micros, Scheduler, open_ended }
import ../../thread_set { ThreadCount, ThreadSet, no_threads }

const never_time = 1_000_000

data Waiting { ticket: Int, parent: Int?, needed: Int, wanted: Int, length: Int? }

// `passed` is the request that it got ahead of, if it couldn't have without a length.
data Running {
  ticket: Int,
  parent: Int?,
  threads: List<Int>,
  due: Int?,
  passed: Int?,
  family: ThreadSet,
  ends_by: Int,
}

type World {
  scheduler: Scheduler,
  now: Micros = 0,
  waiting: List<Waiting> = [],
  running: List<Running> = [],
  jumps: Int = 0,
  deadlocks: Int = 0,
  overstays: Int = 0,
  moot_teams: Int = 0,
}

fn World.team(self, ticket: Int) -> Running {
  @running.first_where(team => team.ticket == ticket) else panic("no such team")
}

fn World.lineage(self, parent: Int?) -> List<Int> {
  ticket = parent else return []
  [ticket] + @lineage(@team(ticket).parent)
}

fn World.idle_count(self) -> Int { @scheduler.size - @running.sum(team => team.threads.size) }

fn World.held_by_ancestors(self, parent: Int?) -> Int {
  @lineage(parent).sum(ticket => @team(ticket).threads.size)
}

// The soonest that a request could start, if nobody ends before they're due. The `job`'s
// ancestors last until `job_end`, and it holds `borrowed` idle threads until then. A thread that
// could be free already comes before one that's due just now.
fn World.soonest_start(self, request: Waiting, job: Waiting, job_end: Int, borrowed: Int) -> Int {
  already = @now - 1
  var free_at = List.filled(@idle_count() - borrowed, already) + List.filled(borrowed, job_end)
  for team in @running {
    var end = already
    for inner in @running {
      if @lineage(inner.ticket).has(team.ticket) { end = max(end, inner.due else already) }
    }

    if @lineage(job.parent).has(team.ticket) { end = max(end, job_end) }
    if @lineage(request.parent).has(team.ticket) { end = never_time + 1 }
    free_at.grow_by(team.threads.size, end)
  }

  free_at.sorted()[request.needed - 1]
}

// When a team that starts now is due. Its ancestors' lengths include it.
fn World.due_of(self, length: Int?, parent: Int?) -> Int? {
  ([@now + try length] + @lineage(parent).filter_map(ticket => @team(ticket).due)).min()
}

// When a request would end. It inherits from the first of its ancestors to be due, if that's to
// come.
fn World.end_of(self, job: Waiting) -> Int {
  own = job.length.map(length => @now + length) else never_time
  first_due = @lineage(job.parent).filter_map(ticket => @team(ticket).due).min() else return own
  if first_due < @now { own } else { min(own, first_due) }
}

// How many threads would be idle if the teams within `root`, or else all teams, ended unless
// something in them is waiting.
fn World.idle_in_the_end(self, root: Int?) -> Int {
  ending = @running.filter(team => {
    (root is not some(ticket) or @lineage(team.ticket).has(ticket))
      and not @waiting.any(job => @lineage(job.parent).has(team.ticket))
  })

  @idle_count() + ending.sum(team => team.threads.size)
}

// Whether a request keeps a job that passed the oldest waiting on something outside that job.
fn World.is_overstaying(self, job: Waiting) -> Bool {
  @lineage(job.parent).any(ticket => {
    @team(ticket).passed == @waiting[0].ticket
      and ((job.needed <= @idle_count() and not @has_to_give_way(job))
        or job.needed > @idle_in_the_end(ticket))
  })
}

// The nested requests that could be met once every team that isn't waiting has ended.
fn World.servable(self) -> List<Waiting> {
  @waiting.filter(job => job.parent is not none and job.needed <= @idle_in_the_end(none))
}

// Serves all but the `ignored` requests, and ends teams, for as long as that's possible. Returns
// the requests that are left.
fn World.never_met(self, ignored: [Waiting] = []) -> List<Waiting> {
  var left = copy @waiting
  loop {
    held = Set.of(left.flat_map(job => @lineage(job.parent)))
    free = @scheduler.size - held.keys().sum(ticket => @team(ticket).threads.size)
    at = left.find_where(job => job.needed <= free and not ignored.has(job)) else return left
    left.remove(at)
  }
}

fn World.is_oldest_stuck(self) -> Bool { @waiting[0].needed > @idle_in_the_end(none) }

// Whether the oldest would still wait for a nested request if `job`'s ancestors ended.
fn World.is_oldest_stuck_without(self, job: Waiting) -> Bool {
  held = @running.filter(team => {
    @lineage(@waiting[0].parent).has(team.ticket)
      or (@waiting.any(other => @lineage(other.parent).has(team.ticket))
        and not @lineage(job.parent).has(team.ticket))
  })

  @waiting[0].needed > @scheduler.size - held.sum(team => team.threads.size)
}

// Whether the oldest could do without some nested requests, none of them shorter than `job`, but
// not without `job` as well.
fn World.is_way_out(self, job: Waiting) -> Bool {
  @is_ever_decisive(job, [], @waiting[1..].filter(other => {
    other != job and other.parent is not none and @end_of(other) >= @end_of(job)
  }))
}

// Tries ignoring each subset of `others` too.
fn World.is_ever_decisive(self, job: Waiting, ignored: List<Waiting>, others: [Waiting]) -> Bool {
  if @never_met(ignored).has(@waiting[0]) { return false }
  if @never_met(ignored + [job]).has(@waiting[0]) { return true }
  for at, other in others {
    if @is_ever_decisive(job, ignored + [other], others[at + 1..]) { return true }
  }

  false
}

// Whether another team's nested request could start before `job` ends, and either lacks threads
// now, or may be one that the oldest is waiting for.
fn World.could_hold_up_a_team(self, job: Waiting) -> Bool {
  end = @end_of(job)
  @waiting.any(other => {
    other.parent is not none
      and @lineage(other.parent).last() != @lineage(job.parent).last()
      and (other.needed > @idle_count() or @is_oldest_stuck_without(job))
      and @soonest_start(other, job, end, 0) < end
  })
}

// The older requests under `job`'s outside team that lack threads, and could start before it ends.
fn World.elders_held_up_by(self, job: Waiting) -> List<Waiting> {
  end = @end_of(job)
  @waiting.filter(other => {
    other.ticket < job.ticket
      and other.parent is not none
      and @lineage(other.parent).last() == @lineage(job.parent).last()
      and other.needed > @idle_count()
      and @soonest_start(other, job, end, 0) < end
  })
}

// Whether one of those only has to wait for the nested teams that are working under that team.
fn World.has_to_give_way(self, job: Waiting) -> Bool {
  job.needed > 0
    and @elders_held_up_by(job)
      .any(other => other.needed <= @idle_in_the_end(@lineage(job.parent).last()))
}

// Whether `job` can have all the idle threads until it ends, and delay nobody that counts.
fn World.is_short_enough(self, job: Waiting) -> Bool {
  end = @end_of(job)
  @soonest_start(@waiting[0], job, end, 0) >= end and not @could_hold_up_a_team(job)
}

fn World.check_start(edit self, grant: Grant) {
  at = @waiting.find_where(job => job.ticket == grant.ticket) else panic("it wasn't waiting")
  job = @waiting[at]
  threads = (copy grant.lent).map(thread => Int(thread))
  expect job.needed <= threads.size <= job.wanted
  expect threads.all(thread => thread < @scheduler.size)
  expect threads.all(thread => not @running.any(team => team.threads.has(thread)))
  expect grant.family.count() == threads.size + @held_by_ancestors(job.parent)
  var passed: Int? = none
  if at == 0 {
    expect threads.size == min(job.wanted, @idle_count())
  } else if threads.size > 0 {
    end = @end_of(job)
    expect job.length is not none or job.parent is not none
    expect @soonest_start(@waiting[0], job, end, threads.size)
        == @soonest_start(@waiting[0], job, end, 0)
      or @is_way_out(job)
    expect not @has_to_give_way(job)

    // Outside jobs jump oldest first.
    expect job.parent is not none
      or not @waiting[..at].any(
        older => older.parent is none and older.needed <= @idle_count() and @is_short_enough(older)
      )
    is_limited = @could_hold_up_a_team(job) or not @elders_held_up_by(job).is_empty()
    expect threads.size == if is_limited { job.needed } else { min(job.wanted, @idle_count()) }
    if (job.length is not none or @is_short_enough(job))
        and @soonest_start(@waiting[0], job, never_time, 0) < never_time {
      passed = @waiting[0].ticket
    }

    @jumps += 1
  } else if min(job.wanted, @idle_count()) > 0 {
    expect not @is_short_enough(job) or not @elders_held_up_by(job).is_empty()
  }

  @waiting.remove(at)
  due = @due_of(job.length, job.parent)
  @running.push(Running {
    ticket: job.ticket,
    parent: job.parent,
    threads,
    due,
    passed,
    family: grant.family,
    ends_by: grant.ends_by,
  })
}

fn World.settle(edit self) {
  while @scheduler.next(@now) is some(decision) {
    match decision {
      :start(grant) => @check_start(grant)
      :refuse(ticket, :would_delay) => {
        expect @waiting.any(job => job.ticket == ticket and job.needed > 0 and @is_overstaying(job))
        expect not @waiting.any(job => {
          job.needed <= @idle_count()
            and @is_short_enough(job)
            and @elders_held_up_by(job).is_empty()
        })

        @waiting.retain(job => job.ticket != ticket)
        @overstays += 1
      }
      :refuse(ticket, :deadlock) => {
        // A deadlock takes two nested requests, and a minimum of 1 is never refused.
        expect @waiting.count(job => job.parent is not none) >= 2
        expect @waiting.last_where(job => job.parent is not none) is some(youngest)
          and youngest.ticket == ticket
          and youngest.needed > 0

        // It could never have been met, and without it all the others can.
        expect @never_met().any(job => job.ticket == ticket)
        @waiting.retain(job => job.ticket != ticket)
        expect @never_met().is_empty()
        @deadlocks += 1
      }
    }
  }

  // Nothing that could start is left waiting, and nor is anything that never could.
  expect @never_met().is_empty()
  if not @waiting.is_empty() and @is_oldest_stuck() {
    expect @servable()
      .any(job => (job.needed > @idle_count() or @has_to_give_way(job)) and @is_way_out(job))
  }

  for at, job in @waiting {
    expect job.needed > 0 and not @is_overstaying(job)
    if job.needed > @idle_count() or @has_to_give_way(job) { continue }
    expect at > 0
    expect not @is_short_enough(job)
    expect @soonest_start(@waiting[0], job, never_time, 0) < never_time
  }
}

fn World.ask(edit self, parent: Int?, needed: Size, wanted: Size, length: Micros?) {
  ancestors = parent.map(ticket => @team(ticket).family) else no_threads
  ends_by = parent.map(ticket => @team(ticket).ends_by) else open_ended
  ask = Ask { needed, wanted, ancestors, length, ends_by }

  // The scheduler isn't told of this team, but is held to the same rules as if it had been.
  if ask.is_moot(@scheduler.size) {
    expect needed == 0 and min(wanted, @idle_count()) == 0
    @moot_teams += 1
    due = @due_of(length.map(micros => Int(micros)), parent)
    @running.push(Running {
      ticket: -@moot_teams,
      parent,
      threads: [],
      due,
      passed: none,
      family: ancestors,
      ends_by,
    })

    return
  }

  answer = @scheduler.submit(ask)
  expect (answer is none) == (needed > @scheduler.size - @held_by_ancestors(parent))
  ticket = answer else return
  @waiting.push(Waiting {
    ticket,
    parent,
    needed,
    wanted,
    length: length.map(micros => Int(micros)),
  })
}

// The teams that have nothing nested in them.
fn World.able_to_end(self) -> List<Int> {
  @running.map(team => team.ticket).filter(ticket => {
    not @running.any(team => team.parent == ticket)
      and not @waiting.any(job => job.parent == ticket)
  })
}

fn World.withdraw(edit self, ticket: Int) {
  @scheduler.withdraw(ticket)
  @waiting.retain(job => job.ticket != ticket)
}

fn World.end(edit self, ticket: Int) {
  if ticket >= 0 { @scheduler.release(ticket) }
  @running.retain(team => team.ticket != ticket)
}

fn World.step(edit self, edit rng: random.Rng) {
  size = @scheduler.size
  length: Micros? = if rng.below(3) == 0 { none } else { rng.below(30) }
  needed = rng.below(rng.below(size + 1) + 1)
  wanted = needed + rng.below(3)
  match rng.below(9) {
    0 | 1 => if @waiting.size < 6 { @ask(none, needed + 1, wanted + 1, length) }
    2 | 3 => if rng.choice(@running.map(team => team.ticket)) is some(parent) {
      @ask(parent, needed, wanted, length)
    }
    4 => @now += rng.below(6)
    5 => if rng.choice(@waiting.map(job => job.ticket)) is some(ticket) { @withdraw(ticket) }
    else => if rng.choice(@able_to_end()) is some(ticket) { @end(ticket) }
  }

  @settle()
}

// Nothing hangs: once the teams stop asking, every request is dealt with.
fn World.wind_down(edit self, edit rng: random.Rng) {
  while rng.choice(@able_to_end()) is some(ticket) {
    @end(ticket)
    @settle()
  }

  expect @waiting.is_empty() and @running.is_empty()
}

fn play(seed: Int, size: ThreadCount, steps: Int) -> World {
  var rng = random.new(seed), world = World { scheduler: Scheduler.new(size) }
  for _ in 0..steps { world.step(edit rng) }
  world.wind_down(edit rng)
  world
}

type SmallPool = Int where 1 <= it <= 9

test "every decision keeps the rules" (seed: u32, size: SmallPool) { _ = play(seed, size, 150) }

test "decisions keep the rules while many teams' nested requests wait behind a large team" (
  seed: u32,
) {
  var rng = random.new(seed), world = World { scheduler: Scheduler.new(12) }
  while world.idle_count() > 4 {
    world.ask(none, 1, 1 + rng.below(3), none)
    world.settle()
  }

  world.ask(none, 5 + rng.below(7), 12, none)
  for _ in 0..7 {
    length: Micros? = if rng.below(3) == 0 { none } else { rng.below(30) }
    world.ask(rng.choice(world.running)?.ticket, 1 + rng.below(5), 5, length)
    world.settle()
  }

  world.wind_down(edit rng)
}

test "decisions keep the rules while a team's own nested requests compete for its spare threads" (
  seed: u32,
) {
  var rng = random.new(seed), world = World { scheduler: Scheduler.new(9) }
  world.ask(none, 2, 2, if rng.below(2) == 0 { none } else { 100 })
  world.settle()

  // The busy team either comes before the oldest, or tries to jump ahead of it.
  var sizes: List<Size> = [2, 6 + rng.below(4)]
  rng.shuffle(edit sizes)
  for size in sizes {
    world.ask(none, size, size, 50)
    world.settle()
  }

  for _ in 0..60 {
    // The model tries every subset of the waiting requests.
    if world.waiting.size < 8 and rng.below(3) > 0 {
      length: Micros? = if rng.below(3) == 0 { none } else { rng.below(30) }
      needed = rng.below(5)
      world.ask(rng.choice(world.running)?.ticket, needed, needed + rng.below(2), length)
    } else if rng.choice(
      world.able_to_end().filter(ticket => world.team(ticket).parent is not none)
    ) is some(ticket) {
      world.end(ticket)
    }

    world.settle()
  }

  world.wind_down(edit rng)
}

test "decisions keep the rules while jobs join, jump and leave a longer queue" (seed: u32) {
  var rng = random.new(seed), world = World { scheduler: Scheduler.new(6) }
  world.ask(none, 2, 2, 40)
  world.ask(none, 6, 6, none)
  world.settle()
  for _ in 0..150 {
    length: Micros? = if rng.below(5) == 0 { none } else { rng.below(50) }
    needed = 1 + rng.below(5)
    match rng.below(8) {
      0..=3 => world.ask(none, needed, needed + rng.below(2), length)
      4 => world.now += 1
      5 => if rng.choice(world.waiting[1..])?.ticket is some(ticket) { world.withdraw(ticket) }
      else => if rng.choice(world.running[1..])?.ticket is some(ticket) { world.end(ticket) }
    }

    world.settle()
  }

  world.wind_down(edit rng)
}

test "long runs keep the rules, and include jumps and both kinds of refusal" {
  world = play(7, each(4, 8, 70), 4000)
  expect world.jumps > 20 and world.deadlocks > 0 and world.overstays > 0
}
