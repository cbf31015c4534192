// What each of the pool's threads does: it runs members' jobs, and acts as a porter or the courier.

part of teams

// Runs one of the threads that `serve` asks for, until the pool closes. Call it once for each
// number below the count. Number 0 shares its thread with `serve`'s body, and only wakes its
// callers.
pub fn work<J: Job>(number: Size) uses Pool, tasks {
  if number == 0 { return make_rounds<J>() }
  tasks.cancel_when(() => run_jobs<J>(number - 1), () => act_as_porter<J>(number - 1))
}

fn run_jobs<J: Job>(thread: Thread) {
  var mailbox = Pool<J>.mailbox(mailbox_of(thread), thread)
  while receive_or<J>(edit mailbox, close<J>) is :start(charter, rank, job) {
    report = take_part(charter, rank, edit mailbox, job) else continue
    match charter.asker {
      :member(leader) => Pool<J>.post(mailbox_of(leader), :report(report))
      :caller(address) => {
        (orders, has_backlog) = Pool<J>.finish(front_desk, charter.team.ticket)
        carry_out(orders)
        Pool<J>.deliver(out_tray, address, report, has_backlog)
      }
    }
  }
}

// Runs one member's part of a job. Returns all the members' outcomes if it was the last to end.
fn take_part<J: Job>(
  charter: Charter,
  rank: Size,
  edit mailbox: Mailbox,
  job: J,
) -> List<Outcome<J>>? {
  Charter { team, family, ends_by, .. } = charter
  var member = Member<J> { rank, size: team.size, team, family, ends_by, mailbox }
  outcome =
    catching<J, Outcome<J>>(() => :returned(job.run(edit member)), (take why) => :failed(why))
  mailbox = member.mailbox
  leave<J>(member.attendee(), outcome)
}

// Starts a nested team, runs its rank 0 on the thread that asked for it, and waits for the others.
fn lead<J: Job>(grant: Grant, edit mailbox: Mailbox, job: J) -> List<Outcome<J>> {
  charter = form_nested_team(grant, mailbox.thread, job)
  report = take_part(charter, 0, edit mailbox, job) else {
    :report(sent) =
      receive<J>(edit mailbox) else panic("a leader that has left gets only the report")
    sent
  }

  carry_out(Pool<J>.finish(front_desk, grant.ticket).0)
  report
}

// Carries out the orders that outside callers leave at the desk. Each thread has its own porter,
// since one on the callers' thread would be held up by whatever they compute.
fn act_as_porter<J: Job>(thread: Thread) {
  bell = Pool<J>.porter(front_desk, thread)
  loop {
    end = bell.watch(watch => {
      carry_out(Pool<J>.fetch_orders(front_desk))
      watch.wait()
    })

    if end is not :woke { return }
  }
}

const time_between_rounds = 500us

// The tray's courier. Once it has stopped, every report wakes its caller at once.
fn make_rounds<J: Job>() {
  // It never stops, or waits to be called, while it owes a round.
  claim if succeeds { not last Pool<J>.make_round returned true }
  claim before await_backlog { not last Pool<J>.make_round returned true }

  bell = Pool<J>.courier(out_tray)
  while await_backlog<J>(bell) {
    while Pool<J>.make_round(out_tray, is_last: false) {
      if tasks.sleep(time_between_rounds) is not :woke {
        _ = Pool<J>.make_round(out_tray, is_last: true)
        return
      }
    }
  }
}

// Returns false if the pool closes or the wait is canceled.
fn await_backlog<J: Job>(bell: tasks.Notify) -> Bool {
  bell.wait_until(() => Pool<J>.wants_courier(out_tray) or not Pool<J>.is_open(front_desk))
    and Pool<J>.is_open(front_desk)
}
