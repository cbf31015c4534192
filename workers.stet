// What each of the pool's threads does.

part of teams

// Runs one of the threads that `serve` asks for, until the pool closes. Call it once for each
// number below the count. Number 0 returns at once, which leaves that thread to `serve`'s body.
pub fn work<J: Job>(number: Size) uses Pool, tasks {
  if number == front_desk { return }
  mailbox = Mailbox { thread: number - 1, bell: Pool<J>.bell(number) }
  while receive<J>(mailbox) is :start(team, rank, job) {
    var member = Member<J> { rank, size: team.size, team, mailbox }
    outcome = run_job(edit member, job)
    if member.leave(outcome) is some(report) {
      carry_out(Pool<J>.finish(front_desk, team.ticket, report))
    }
  }
}

type Mailbox { thread: Thread, bell: tasks.Notify }

// Waits for the thread's next letter, or returns none if the wait is canceled. The runtime spins
// for a few microseconds before it sleeps, which measured faster than polling the station's lock.
fn receive_unless_canceled<J: Job>(mailbox: Mailbox) -> Letter<J>? {
  var letter: Letter<J>? = none
  _ = mailbox.bell.wait_until(() => {
    letter = Pool<J>.take_letter(station_of(mailbox.thread))
    letter is not none
  })

  letter
}

// Waits for a letter that's sure to come, even if the task is canceled, since one that was left
// unread would be taken for the answer to a later wait. A canceled task may sleep for only 5 s
// more, and has to poll after that.
fn receive<J: Job>(mailbox: Mailbox) -> Letter<J> {
  var letter =
    receive_unless_canceled<J>(mailbox) else as_cleanup(() => receive_unless_canceled<J>(mailbox))
  loop {
    if take letter is some(arrived) { return arrived }
    letter = Pool<J>.take_letter(station_of(mailbox.thread))
  }
}

fn run_job<J: Job>(edit member: Member<J>, job: J) -> Outcome<J> {
  value = job.run(edit member) catch failure {
    return match take failure {
      Error(error) => :stopped(error)
      Failed(failed) => :failed(failed.problem)
    }
  }

  :returned(value)
}

fn Member.attendee(self) -> Attendee {
  Attendee { team: @team, rank: @rank, thread: @mailbox.thread }
}

// Takes part in one round of the team's meeting. The last to arrive wakes the others.
fn Member.meet(edit self, take offer: Offer<J.Value>) -> Verdict<J.Value> fails Error {
  verdict = match Pool<J>.arrive(station_of(@team.home), @attendee(), offer) {
    some(release) => {
      announce<J>(release.verdict, release.waiting)
      release.verdict
    }
    none => @await_verdict()
  }

  if verdict is :broken(cause) {
    fail match cause {
      :member_left => Error.member_left
      :mismatch => Error.mismatch
    }
  }

  verdict
}

fn Member.await_verdict(self) -> Verdict<J.Value> {
  :verdict(verdict) = receive<J>(@mailbox) else panic("a member at a barrier gets only its verdict")
  verdict
}

// Leaves the team. Returns all the members' outcomes if this was the last of them.
fn Member.leave(take self, take outcome: Outcome<J>?) -> List<Outcome<J>>? {
  departure = Pool<J>.leave(station_of(@team.home), @attendee(), outcome)
  announce<J>(:broken(:member_left), departure.stranded)
  departure.outcomes
}

fn announce<J: Job>(verdict: Verdict<J.Value>, waiting: ThreadSet) {
  for thread in copy waiting { Pool<J>.post(station_of(thread), :verdict(copy verdict)) }
}

// Sends each member of a new team its rank and the job.
fn carry_out<J: Job>(take orders: List<Order<J>>) {
  for order in take orders {
    var rank = 0
    for thread in copy order.threads {
      Pool<J>.post(station_of(thread), :start(order.team, rank, copy order.job))
      rank += 1
    }
  }
}

fn close<J: Job>() {
  for thread in Pool<J>.close(front_desk) { Pool<J>.post(station_of(thread), :stop) }
}
