// A shared pool that lends whole teams of threads to nested numerical routines.
//
// A closure can't be handed to another thread, so a team's work is a value: a `Job`. Each member
// gets a copy of it, and calls its `run`. Keep large data in a `Frozen`, which copies share.

pub module

part attending, desk, forming, letters, orders, outcomes, pieces, stations, workers

import tasks
import ./loops { Ended, Ending, Loop, Plan }
import ./meetings { Attendee, Departure, Meetings, Offer, Release, Team, Verdict }
import ./patience { Crowding, Patience, Reading }
import ./scheduler { Ask, Grant, Micros, Scheduler, Ticket, open_ended }
import ./thread_set { Thread, ThreadSet, no_threads }
import ./tray { Address, Tray }

// What a team does. All the routines that share a pool are cases of one type that has this trait.
pub trait Job: Owned + Copy {
  // What each member returns.
  type Value: Owned + Copy

  // The job's own failure, or `()` if it has none.
  type Problem: Owned + Copy

  concurrent run(self, edit member: Member<Self>) -> Self.Value fails Error | Failed<Self.Problem>
}

// A team gets `preferred` members if there are threads for them, and never fewer than `minimum`.
//
// `length` declares the longest that the job will take, with as few as `minimum` members. That lets
// it borrow threads that are being gathered for a larger team, and lets others do so while it runs.
// It includes the job's nested teams, which can borrow on the strength of it too. It's taken on
// trust: nothing stops a job that overruns.
pub data Request { minimum: Size = 1, preferred: Size, length: Length? = none }
  where 1 <= minimum <= preferred

pub type Length = Duration where it >= 0s

// The member that makes a nested request brings its own thread.
fn Request.ask(self, ancestors: ThreadSet, ends_by: Int) -> Ask {
  spec brought = Int(ancestors.count() > 0)

  claim never panics
  claim result.needed + brought == @minimum and result.wanted + brought == @preferred
  claim result.ancestors == ancestors and result.ends_by == ends_by
  claim match @length {
    some(declared) => result.length is some(micros) and micros == declared.micros()
    none => result.length is none
  }

  own = Int(ancestors != no_threads)
  length = @length.map(duration => Micros(duration.micros()))
  Ask { needed: @minimum - own, wanted: @preferred - own, ancestors, length, ends_by }
}

pub type Error =
  | too_large    // The minimum is more than the pool has, apart from the ancestors' other threads.
  | deadlock     // The request and others would have waited for each other's ancestors forever.
  | would_delay  // The request is inside a job that jumped the queue, which can't wait for others.
  | member_left  // A member has ended, so the team can't meet again.
  | mismatch     // The members made different calls, such as `barrier` and `share`, in one round.
  | canceled     // The task was canceled or ran out of time, or the pool is closing.

Error is Shown {
  fn text(self) -> Text {
    match self {
      :too_large => "the team's minimum is more than the pool can lend"
      :deadlock => "waiting for the team's minimum would have been a deadlock"
      :would_delay => "waiting for the team's minimum could have delayed an older team"
      :member_left => "a member left while its team still had to meet"
      :mismatch => "a team's members didn't make the same calls in the same order"
      :canceled => "the wait for a team was canceled"
    }
  }
}

// A job reports its own failure with `fail teams.Failed { problem }`.
pub data Failed<Problem: Owned> { problem: Problem }

pub type PoolSize = Int where 1 <= it <= thread_set.max_threads

// Returns a pool of `size` threads, for `with teams.Pool = teams.new<MyJob>(size) { … }`.
pub fn new<J: Job>(size: PoolSize) -> List<Station<J>> uses tasks {
  List.filled_by(station_count(size), _ => Station<J>.new(size))
}

// Runs the pool for as long as `body` runs, and returns what `body` returns once every team has
// ended.
//
// A package isn't allowed to start threads, so the program does that, from main's own task:
//
//     teams.serve<MyJob>(count => cores.each(count, teams.work<MyJob>), caller => …)
pub fn serve<J: Job, R: Owned, E>(
  start_threads: fn(Int),
  body: concurrent fn(Caller<J>) -> R fails E,
) -> R fails E uses Pool, tasks {
  size = Pool<J>.open(front_desk)
  (_, result) = tasks.all(
    () => start_threads(size + 1),
    () => {
      value = body(Caller<J> {}) catch e {
        close<J>()
        fail e
      }

      close<J>()
      value
    },
  )

  result
}

// Asks for teams from outside the pool. Any number of tasks can use one at the same time.
pub unique type Caller<J: Job> {}

// Waits for a team, has each member run the job, and returns their values in order of rank. If any
// of them fail, this fails too, once they have all ended.
//
// A caller that's canceled fails at once. If its team has started, that runs on until it ends.
//
// A limit on CPU time or memory may stop a caller at any point. Its team then starts with all its
// members, or never starts.
//
// Either way, the pool closes when `serve`'s body returns. It waits for such a team, but fails the
// team's further requests for threads with `:canceled`, which may cut its work short.
pub fn Caller.run(self, request: Request, take job: J) -> List<J.Value>
    fails Error | Failed<J.Problem> uses Pool, tasks {
  // A caller can be stopped between any two steps, so nobody is left relying on it for news.
  claim never uses Pool.post
  claim never uses Pool.deliver

  // The scheduler is told all of the request.
  claim before Pool<J>.submit_outside(_, sent, _, _) { sent == request.ask(no_threads, open_ended) }

  // It only collects under the name that it gave its own request.
  claim before Pool<J>.collect(_, name) {
    any Pool<J>.submit_outside(_, _, own, _) returned _ { own == name }
  }

  fail_if_canceled()
  address = Address.new()
  ticket = Pool<J>.submit_outside(front_desk, request.ask(no_threads, open_ended), address, job)
  :ok(report) = address.bell.wait_for_item(() => Pool<J>.collect(out_tray, address)) else {
    if not Pool<J>.withdraw_outside(front_desk, ticket) { Pool<J>.abandon(out_tray, address) }
    fail Error.canceled
  }

  values_of<J>(report)
}

// One thread's place in a team. The ranks of a team are 0 up to but not including its size.
pub unique type Member<J: Job> {
  pub readonly rank: Size,
  pub readonly size: Size,
  team: Team,
  family: ThreadSet,
  ends_by: Int,
  mailbox: Mailbox,
  has_given_up: Bool = false,  // Only a team of one uses this, since it has no meeting to break up.
} where rank < size

// Runs a job on a nested team, as `Caller.run` does. This member's thread is the new team's rank 0,
// so a request with a minimum of 1 never waits and is never refused.
//
// A larger one may wait for other teams. It may also give way, which is to wait beside idle threads
// that are being gathered for an older request under the same outside team. It's refused if it
// would have to wait for the teams that it's nested in, if it would be in a deadlock, or if its
// wait could make a job that has jumped the queue late.
pub fn Member.run(edit self, request: Request, take job: J) -> List<J.Value>
    fails Error | Failed<J.Problem> uses Pool, tasks {
  grant = @ask_for(request) else {
    // The scheduler has no record of this team, so it has no ticket of its own. Its parent's is
    // never read, since a team of one opens no meeting, and this one has no threads to give back.
    team = Team { ..@team, home: @mailbox.thread, size: 1 }
    return [@as_member_of(team, 0, (edit alone) => job.run(edit alone))]
  }

  values_of<J>(lead(grant, edit @mailbox, job))
}

// Returns none if the team is just this member, and the scheduler has no record of it.
fn Member.ask_for(edit self, request: Request) -> Grant? fails Error {
  // The scheduler is told all of the request, with this member's team and its ancestors.
  claim before Pool<J>.submit(_, sent, _) { sent == request.ask(old @family, old @ends_by) }

  // It's only skipped for a team that couldn't be any larger, and whose length can't matter.
  claim if succeeds and result is none {
    request.minimum == 1
      and (old @family.count() == old @mailbox.pool_size
        or (request.preferred == 1 and (request.length is none or Pool<J>.submit called)))
  }

  ask = request.ask(@family, @ends_by)
  if ask.wanted > 0 { fail_if_canceled() }
  if ask.is_moot(@mailbox.pool_size) { return none }

  // A team of one only declares its length, and runs even if the pool is closing.
  if ask.wanted == 0 {
    return await_grant<J>(edit @mailbox, ask) catch :canceled { return none }
  }

  await_grant<J>(edit @mailbox, ask)
}

fn await_grant<J: Job>(edit mailbox: Mailbox, ask: Ask) -> Grant fails Error {
  match Pool<J>.submit(front_desk, ask, mailbox.thread) {
    :granted(grant, _) => grant
    :queued(ticket, orders) => {
      carry_out(orders)
      match receive_or<J>(edit mailbox, () => carry_out(Pool<J>.withdraw(front_desk, ticket))) {
        :granted(grant) => grant
        :refused(error) => fail error
        else => panic("a request is either granted or refused")
      }
    }
  }
}

// Waits until every member of the team has called this. It fails, and doesn't hang, if one never
// will because it has ended.
pub fn Member.barrier(edit self) fails Error uses Pool, tasks {
  // It only passes on the word of the meeting, or of a letter from the last member to arrive.
  claim if succeeds and old @size > 1 {
    (any Pool<J>.arrive(_, _, _) returned arrival {
      arrival is some(release) and release.verdict is not :broken(_)
    })
      or any Pool<J>.take_letter(_) returned letter {
        letter is some(:verdict(verdict)) and verdict is not :broken(_)
      }
  }

  _ = @attend(:barrier)
}

// A barrier to which each member brings a value. Returns all of them, in order of rank.
pub fn Member.share(edit self, take value: J.Value) -> Frozen<List<J.Value>> fails Error
    uses Pool, tasks {
  :shared(values) = @attend(:share(value)) else panic("a round's offers are of one kind")
  values
}

// Divides the team into a subteam for each `color` that its members pass, and runs `body` in this
// member's. Every member has to call it. A subteam has its own ranks, in the same order as the
// team's, and its own barrier. This returns when `body` does, without waiting for the others.
pub fn Member.split<J: Job, R: Owned, E>(
  edit self,
  color: Int,
  body: fn(edit Member<J>) -> R fails E,
) -> R fails Error | E uses Pool, tasks {
  @attend_split(color, body)
}

// Runs `body` in a team that has no threads but this team's.
fn Member.as_member_of<J: Job, R: Owned, E>(
  edit self,
  team: Team,
  rank: Size,
  body: fn(edit Member<J>) -> R fails E,
) -> R fails E {
  var member = @stand_in(team, rank)
  value = body(edit member)
  @mailbox = member.mailbox
  value
}

// Another member on this one's thread, whose nested requests have the same ancestors.
fn Member.stand_in(self, team: Team, rank: Size) -> Member<J> {
  Member { rank, size: team.size, team, family: @family, ends_by: @ends_by, mailbox: @mailbox }
}

// A call that might have waited reports a cancel even when it needn't wait. Otherwise whether a
// routine stops would depend on how many threads it happened to get.
fn fail_if_canceled() fails Error {
  if not tasks.may_wait() { fail Error.canceled }
}
