// All that the threads share is in a list of stations, each with its own lock, so that teams don't
// contend with each other. The first argument of each operation picks the station.

part of teams

// Two stations serve the whole pool. Spinning threads read the clock tower all the time, so it's
// hardly ever edited. Each thread also has a mailbox, and a room where the teams that it leads
// meet.
const front_desk = 0
const clock_tower = 1

fn mailbox_of(thread: Thread) -> Int { 2 + 2 * thread }
fn room_of(thread: Thread) -> Int { 3 + 2 * thread }
fn station_count(size: PoolSize) -> Size { 2 + 2 * size }

// The state of a pool. A program provides it with `new`, and never calls it directly.
pub port Pool<J: Job> {
  internal open(station: Int) -> PoolSize
  internal reading(station: Int) -> Reading
  internal note_crowding(station: Int)
  internal close(station: Int) -> List<Order<J>>

  internal submit(station: Int, ask: Ask, take job: J, asker: Asker) -> (Ticket, List<Order<J>>)
    fails Error

  internal finish(station: Int, ticket: Ticket, take report: List<Outcome<J>>?) -> List<Order<J>>
  internal withdraw(station: Int, ticket: Ticket) -> List<Order<J>>
  internal collect(station: Int, ticket: Ticket) -> List<Outcome<J>>?

  internal bell(station: Int) -> tasks.Notify
  internal post(station: Int, take letter: Letter<J>)
  internal take_letter(station: Int) -> Letter<J>?

  internal arrive(station: Int, who: Attendee, take offer: Offer<J.Value>) -> Release<J.Value>?
  internal give_up(station: Int, who: Attendee) -> ThreadSet?
  internal leave(station: Int, who: Attendee, take outcome: Outcome<J>?) -> Departure<Outcome<J>>
}

// A thread waits for one thing at a time, so it's never sent a second letter before it has taken
// the first.
type Letter<J: Job> =
  | start(Charter, rank: Size, J)
  | refused(Error)
  | verdict(Verdict<J.Value>)
  | report(List<Outcome<J>>)
  | stop

pub locked type Station<J: Job> {
  desk: Desk<J>,                        // Only the front desk's is used.
  crowding: Crowding = Crowding.new(),  // Only the clock tower's is used.
  bell: tasks.Notify,
  letter: Letter<J>? = none,
  meetings: Meetings<J.Value, Outcome<J>> = Meetings.new(),
}

fn Station.new(size: PoolSize) -> Station<J> {
  Station { desk: Desk { scheduler: Scheduler.new(size) }, bell: tasks.Notify.new() }
}

pub Station<J> is Pool<J> {
  fn open(edit self, _station: Int) -> PoolSize { @desk.open() }

  fn reading(self, _station: Int) -> Reading uses Clock {
    @crowding.reading(Clock.monotonic_micros())
  }

  fn note_crowding(edit self, _station: Int) uses Clock {
    @crowding.note_sign(Clock.monotonic_micros())
  }

  fn close(edit self, _station: Int) -> List<Order<J>> uses tasks { @desk.close() }

  fn submit(
    edit self,
    _station: Int,
    ask: Ask,
    take job: J,
    asker: Asker,
  ) -> (Ticket, List<Order<J>>) fails Error uses Clock, tasks {
    @desk.submit(ask, job, asker)
  }

  fn finish(
    edit self,
    _station: Int,
    ticket: Ticket,
    take report: List<Outcome<J>>?,
  ) -> List<Order<J>> uses tasks, Clock {
    @desk.finish(ticket, report)
  }

  fn withdraw(edit self, _station: Int, ticket: Ticket) -> List<Order<J>> uses Clock, tasks {
    @desk.withdraw(ticket)
  }

  fn collect(edit self, _station: Int, ticket: Ticket) -> List<Outcome<J>>? {
    @desk.collect(ticket)
  }

  fn bell(self, _station: Int) -> tasks.Notify { @bell }

  fn post(edit self, _station: Int, take letter: Letter<J>) uses tasks {
    if @letter is not none { panic("a thread was sent two letters at once") }
    @letter = letter
    @bell.wake_all()
  }

  fn take_letter(edit self, _station: Int) -> Letter<J>? { @letter.take() }

  fn arrive(
    edit self,
    _station: Int,
    who: Attendee,
    take offer: Offer<J.Value>,
  ) -> Release<J.Value>? {
    @meetings.arrive(who, offer)
  }

  fn give_up(edit self, _station: Int, who: Attendee) -> ThreadSet? { @meetings.give_up(who) }

  fn leave(
    edit self,
    _station: Int,
    who: Attendee,
    take outcome: Outcome<J>?,
  ) -> Departure<Outcome<J>> {
    @meetings.leave(who, outcome)
  }
}
