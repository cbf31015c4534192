// What each of the pool's threads does.

part of teams

// Runs one of the threads that `serve` asks for, until the pool closes. Call it once for each
// number below the count. Number 0 shares its thread with `serve`'s body, and only wakes its
// callers.
pub fn work<J: Job>(number: Size) uses Pool, tasks {
  if number == 0 { return make_rounds<J>() }
  tasks.cancel_when(() => run_jobs<J>(number - 1), () => act_as_porter<J>(number - 1))
}

fn run_jobs<J: Job>(thread: Thread) {
  var mailbox = Pool<J>.mailbox(mailbox_of(thread), thread)
  while receive_or<J>(edit mailbox, close<J>) is :start(charter, rank, job) {
    report = take_part(charter, rank, edit mailbox, job) else continue
    match charter.asker {
      :member(leader) => Pool<J>.post(mailbox_of(leader), :report(report))
      :caller(address) => {
        (orders, has_backlog) = Pool<J>.finish(front_desk, charter.team.ticket)
        carry_out(orders)
        Pool<J>.deliver(out_tray, address, report, has_backlog)
      }
    }
  }
}

// Carries out the orders that outside callers leave at the desk. Each thread has its own porter,
// since one on the callers' thread would be held up by whatever they compute.
fn act_as_porter<J: Job>(thread: Thread) {
  bell = Pool<J>.porter(front_desk, thread)
  loop {
    end = bell.watch(watch => {
      carry_out(Pool<J>.fetch_orders(front_desk))
      watch.wait()
    })

    if end is not :woke { return }
  }
}

const time_between_rounds = 500us

// The tray's courier. Once it has stopped, every report wakes its caller at once.
fn make_rounds<J: Job>() {
  // It never stops, or waits to be called, while it owes a round.
  claim if succeeds { not last Pool<J>.make_round returned true }
  claim before await_backlog { not last Pool<J>.make_round returned true }

  bell = Pool<J>.courier(out_tray)
  while await_backlog<J>(bell) {
    while Pool<J>.make_round(out_tray, is_last: false) {
      if tasks.sleep(time_between_rounds) is not :woke {
        _ = Pool<J>.make_round(out_tray, is_last: true)
        return
      }
    }
  }
}

// Returns false if the pool closes or the wait is canceled.
fn await_backlog<J: Job>(bell: tasks.Notify) -> Bool {
  bell.wait_until(() => Pool<J>.wants_courier(out_tray) or not Pool<J>.is_open(front_desk))
    and Pool<J>.is_open(front_desk)
}

// Runs one member's part of a job. Returns all the members' outcomes if it was the last to end.
fn take_part<J: Job>(
  charter: Charter,
  rank: Size,
  edit mailbox: Mailbox,
  job: J,
) -> List<Outcome<J>>? {
  Charter { team, family, ends_by, .. } = charter
  var member = Member<J> { rank, size: team.size, team, family, ends_by, mailbox }
  outcome =
    catching<J, Outcome<J>>(() => :returned(job.run(edit member)), (take why) => :failed(why))
  mailbox = member.mailbox
  leave<J>(member.attendee(), outcome)
}

fn await_grant<J: Job>(edit mailbox: Mailbox, ask: Ask) -> Grant fails Error {
  match Pool<J>.submit(front_desk, ask, mailbox.thread) {
    :granted(grant, _) => grant
    :queued(ticket, orders) => {
      carry_out(orders)
      match receive_or<J>(edit mailbox, () => carry_out(Pool<J>.withdraw(front_desk, ticket))) {
        :granted(grant) => grant
        :refused(error) => fail error
        else => panic("a request is either granted or refused")
      }
    }
  }
}

// Starts a nested team, runs its rank 0 on the thread that asked for it, and waits for the others.
fn lead<J: Job>(grant: Grant, edit mailbox: Mailbox, job: J) -> List<Outcome<J>> {
  charter = form_nested_team(grant, mailbox.thread, job)
  report = take_part(charter, 0, edit mailbox, job) else {
    :report(sent) =
      receive<J>(edit mailbox) else panic("a leader that has left gets only the report")
    sent
  }

  carry_out(Pool<J>.finish(front_desk, grant.ticket).0)
  report
}

// What a thread keeps to itself.
type Mailbox { thread: Thread, bell: tasks.Notify, patience: Patience, pool_size: PoolSize }

fn wait<J: Job>(edit mailbox: Mailbox, watch: tasks.Watch) -> Bool {
  mailbox.patience.wait(
    watch,
    () => Pool<J>.reading(clock_tower),
    () => Pool<J>.note_crowding(clock_tower),
  )
}

// Runs a step that either has its answer at once, or leads to a letter. In that case this returns
// once the letter has probably come, since looking for it any sooner would get in its sender's way.
fn answer_or_wait<J: Job, T: Owned>(edit mailbox: Mailbox, step: fn() -> T?) -> T? {
  bell = mailbox.bell
  bell.watch(watch => {
    answer = step()
    if answer is none { _ = wait<J>(edit mailbox, watch) }
    answer
  })
}

// Waits for the thread's next letter, or returns none if the wait is canceled.
fn receive_unless_canceled<J: Job>(edit mailbox: Mailbox) -> Letter<J>? {
  claim if result is not none {
    any Pool<J>.take_letter(_) returned taken { identical(taken, result) }
  }

  var letter: Letter<J>? = none
  loop {
    was_woken = (copy mailbox.bell).watch(watch => {
      letter = Pool<J>.take_letter(mailbox_of(mailbox.thread))
      letter is none and wait<J>(edit mailbox, watch)
    })

    if not was_woken { return letter }
  }
}

// Waits for a letter that's sure to come, even if the task is canceled, since one that was left
// unread would be taken for the answer to a later wait. A canceled task may sleep for only 5 s
// more, and has to poll after that. The thread's other tasks still get their turns, since the
// letter may depend on one of them.
fn receive<J: Job>(edit mailbox: Mailbox) -> Letter<J> {
  claim any Pool<J>.take_letter(_) returned taken { identical(taken, some(result)) }

  var letter = receive_unless_canceled<J>(edit mailbox)
    else as_cleanup(() => receive_unless_canceled<J>(edit mailbox))
  loop {
    invariant if letter is not none {
      any Pool<J>.take_letter(_) returned taken { identical(taken, letter) }
    }

    if take letter is some(arrived) { return arrived }
    _ = tasks.yield_now()
    letter = Pool<J>.take_letter(mailbox_of(mailbox.thread))
  }
}

// Waits for a letter. If the wait is canceled, `hasten` has to see that one comes soon.
fn receive_or<J: Job>(edit mailbox: Mailbox, hasten: fn()) -> Letter<J> {
  receive_unless_canceled<J>(edit mailbox) else {
    hasten()
    receive<J>(edit mailbox)
  }
}

fn Member.attendee(self) -> Attendee {
  Attendee { team: @team, rank: @rank, thread: @mailbox.thread }
}

// Takes part in one round of the team's meeting. The last to arrive wakes the others.
fn Member.meet(edit self, take offer: Offer<J.Value>) -> Verdict<J.Value, Failure<J>> fails Error {
  // Members in step may never have to sleep, so a wait alone wouldn't tell them of a cancel.
  is_canceled = not tasks.may_wait()
  var brought: Offer<J.Value> = if is_canceled { :quit } else { offer }
  who = @attendee()
  arrival = answer_or_wait<J, Release<J.Value, Failure<J>>>(
    edit @mailbox,
    () => Pool<J>.arrive(room_of(who.team.home), who, replace(edit brought, :quit)),
  )
  verdict = match take arrival {
    some(release) => {
      announce<J>(release.verdict, release.waiting)
      release.verdict
    }
    none => @await_verdict()
  }

  if is_canceled { fail Error.canceled }
  if verdict is :broken(cause) {
    fail match cause {
      :member_left => Error.member_left
      :mismatch => Error.mismatch
    }
  }

  verdict
}

// A round of a team of one, which fails just as a larger team's would.
fn Member.meet_alone(edit self) fails Error {
  if not tasks.may_wait() {
    @has_given_up = true
    fail Error.canceled
  }

  if @has_given_up { fail Error.member_left }
}

fn Member.await_verdict(edit self) -> Verdict<J.Value, Failure<J>> fails Error {
  letter = receive_unless_canceled<J>(edit @mailbox) else {
    if Pool<J>.give_up(room_of(@team.home), @attendee()) is some(others) {
      announce<J>(:broken(:member_left), others)
      fail Error.canceled
    }

    receive<J>(edit @mailbox)
  }

  :verdict(verdict) = take letter else panic("a member at a barrier gets only its verdict")
  verdict
}

// Leaves the team. Returns all the members' outcomes if this was the last of them.
fn leave<J: Job>(who: Attendee, take outcome: Outcome<J>?) -> List<Outcome<J>>? {
  // A team of one never opens a meeting.
  if who.team.size == 1 { return [try outcome] }
  departure = Pool<J>.leave(room_of(who.team.home), who, outcome)
  announce<J>(:broken(:member_left), departure.stranded)
  departure.outcomes
}

fn announce<J: Job>(verdict: Verdict<J.Value, Failure<J>>, waiting: ThreadSet) {
  claim before Pool<J>.post(station, _) { is_mailbox_in(waiting, station) }
  claim every thread: Thread {
    if waiting.has(thread) { Pool<J>.post(mailbox_of(thread), _) called }
  }

  var rest = copy waiting
  while rest.pop_lowest() is some(thread) {
    invariant every other: Thread {
      if rest.has(other) {
        waiting.has(other)
      } else {
        not waiting.has(other) or Pool<J>.post(mailbox_of(other), _) called
      }
    }

    Pool<J>.post(mailbox_of(thread), :verdict(copy verdict))
  }
}

fn carry_out<J: Job>(take orders: List<Order<J>>) {
  for order in take orders { obey(order) }
}

fn obey<J: Job>(take order: Order<J>) {
  match take order {
    :start(grant, :outside(address, job)) => form_outside_team(grant, address, job)
    :start(grant, :nested(requester)) => Pool<J>.post(mailbox_of(requester), :granted(grant))
    :refuse(:outside(address, _), error) =>
      Pool<J>.deliver(out_tray, address, [:failed(:error(error))], false)
    :refuse(:nested(requester), error) => Pool<J>.post(mailbox_of(requester), :refused(error))
    :stop(threads) => for thread in copy threads { Pool<J>.post(mailbox_of(thread), :stop) }
  }
}

fn close<J: Job>() {
  carry_out(Pool<J>.close(front_desk))
  Pool<J>.courier(out_tray).wake_all()
}
