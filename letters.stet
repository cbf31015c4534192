// How a thread waits for the others. Each has a mailbox, and is told everything by a letter there.

part of teams

// A thread waits for one thing at a time, so it's never sent a second letter before it has taken
// the first.
type Letter<J: Job> =
  | start(Charter, rank: Size, J)
  | granted(Grant)
  | refused(Error)
  | verdict(Verdict<J.Value, Failure<J>>)
  | report(List<Outcome<J>>)
  | stop

// What a thread keeps to itself.
type Mailbox { thread: Thread, bell: tasks.Notify, patience: Patience, pool_size: PoolSize }

fn wait<J: Job>(edit mailbox: Mailbox, watch: tasks.Watch) -> Bool {
  mailbox.patience.wait(
    watch,
    () => Pool<J>.reading(clock_tower),
    () => Pool<J>.note_crowding(clock_tower),
  )
}

// Runs a step that either has its answer at once, or leads to a letter. In that case this returns
// once the letter has probably come, since looking for it any sooner would get in its sender's way.
fn answer_or_wait<J: Job, T: Owned>(edit mailbox: Mailbox, step: fn() -> T?) -> T? {
  bell = mailbox.bell
  bell.watch(watch => {
    answer = step()
    if answer is none { _ = wait<J>(edit mailbox, watch) }
    answer
  })
}

// Waits for the thread's next letter, or returns none if the wait is canceled.
fn receive_unless_canceled<J: Job>(edit mailbox: Mailbox) -> Letter<J>? {
  claim if result is not none {
    any Pool<J>.take_letter(_) returned taken { identical(taken, result) }
  }

  var letter: Letter<J>? = none
  loop {
    was_woken = (copy mailbox.bell).watch(watch => {
      letter = Pool<J>.take_letter(mailbox_of(mailbox.thread))
      letter is none and wait<J>(edit mailbox, watch)
    })

    if not was_woken { return letter }
  }
}

// Waits for a letter that's sure to come, even if the task is canceled, since one that was left
// unread would be taken for the answer to a later wait. A canceled task may sleep for only 5 s
// more, and has to poll after that. The thread's other tasks still get their turns, since the
// letter may depend on one of them.
fn receive<J: Job>(edit mailbox: Mailbox) -> Letter<J> {
  claim any Pool<J>.take_letter(_) returned taken { identical(taken, some(result)) }

  var letter = receive_unless_canceled<J>(edit mailbox)
    else as_cleanup(() => receive_unless_canceled<J>(edit mailbox))
  loop {
    invariant if letter is not none {
      any Pool<J>.take_letter(_) returned taken { identical(taken, letter) }
    }

    if take letter is some(arrived) { return arrived }
    _ = tasks.yield_now()
    letter = Pool<J>.take_letter(mailbox_of(mailbox.thread))
  }
}

// Waits for a letter. If the wait is canceled, `hasten` has to see that one comes soon.
fn receive_or<J: Job>(edit mailbox: Mailbox, hasten: fn()) -> Letter<J> {
  receive_unless_canceled<J>(edit mailbox) else {
    hasten()
    receive<J>(edit mailbox)
  }
}
