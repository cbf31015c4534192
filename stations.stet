// All that the threads share is in a list of stations, each with its own lock, so that teams don't
// contend with each other. The first argument of each operation picks the station.

part of teams

// Three stations serve the whole pool. Spinning threads read the clock tower all the time, so it's
// hardly ever edited. Each thread also has a mailbox, and a room where the teams that it leads
// meet.
const front_desk = 0
const clock_tower = 1
const out_tray = 2

fn mailbox_of(thread: Thread) -> Int { 3 + 2 * thread }
fn room_of(thread: Thread) -> Int { 4 + 2 * thread }
fn station_count(size: PoolSize) -> Size { 3 + 2 * size }

// The state of a pool. A program provides it with `new`, and never calls it directly.
pub port Pool<J: Job> {
  internal open(station: Int) -> PoolSize
  internal is_open(station: Int) -> Bool
  internal close(station: Int) -> List<Order<J>>
  internal submit(station: Int, ask: Ask, requester: Thread) -> Admission<J> fails Error
  internal finish(station: Int, ticket: Ticket) -> (List<Order<J>>, Bool)
  internal withdraw(station: Int, ticket: Ticket) -> List<Order<J>>

  internal submit_outside(station: Int, ask: Ask, address: Address, take job: J) -> Ticket
    fails Error

  internal withdraw_outside(station: Int, ticket: Ticket) -> Bool
  internal porter(station: Int, thread: Thread) -> tasks.Notify
  internal fetch_orders(station: Int) -> List<Order<J>>

  internal reading(station: Int) -> Reading
  internal note_crowding(station: Int)

  internal deliver(station: Int, address: Address, take report: List<Outcome<J>>, has_backlog: Bool)

  internal collect(station: Int, address: Address) -> List<Outcome<J>>?
  internal courier(station: Int) -> tasks.Notify
  internal wants_courier(station: Int) -> Bool

  internal make_round(station: Int, is_last: Bool) -> Bool
    claim not (is_last and result)

  internal abandon(station: Int, address: Address)

  internal mailbox(station: Int, thread: Thread) -> Mailbox
  internal post(station: Int, take letter: Letter<J>)
  internal take_letter(station: Int) -> Letter<J>?

  internal arrive(
    station: Int,
    who: Attendee,
    take offer: Offer<J.Value>,
  ) -> Release<J.Value, Failure<J>>?

  internal next_piece(station: Int, team: Team, take last: Ended<J.Value, Failure<J>>?) -> Count?
  internal give_up(station: Int, who: Attendee) -> ThreadSet?
  internal leave(station: Int, who: Attendee, take outcome: Outcome<J>?) -> Departure<Outcome<J>>
}

// Each station uses only the fields for its role. The rest keep it off its neighbors' cache lines.
// Those that every barrier uses come first, where they're quickest.
pub locked type Station<J: Job> {
  bell: tasks.Notify,
  letter: Letter<J>? = none,
  meetings: Meetings<J.Value, Outcome<J>, Failure<J>> = Meetings.new(),
  crowding: Crowding = Crowding.new(),
  desk: Desk<J>,
  tray: Tray<List<Outcome<J>>>,
}

fn Station.new(size: PoolSize) -> Station<J> {
  Station {
    desk: Desk { scheduler: Scheduler.new(size) },
    tray: Tray.new(),
    bell: tasks.Notify.new(),
  }
}

pub Station<J> is Pool<J> {
  fn open(edit self, _station: Int) -> PoolSize uses tasks { @desk.open() }
  fn is_open(self, _station: Int) -> Bool { @desk.is_open }
  fn close(edit self, _station: Int) -> List<Order<J>> { @desk.close() }

  fn submit(edit self, _station: Int, ask: Ask, requester: Thread) -> Admission<J> fails Error
      uses Clock {
    @desk.submit(ask, :nested(requester))
  }

  fn finish(edit self, _station: Int, ticket: Ticket) -> (List<Order<J>>, Bool) uses Clock {
    (@desk.finish(ticket), @desk.has_backlog())
  }

  fn withdraw(edit self, _station: Int, ticket: Ticket) -> List<Order<J>> uses Clock {
    @desk.withdraw(ticket)
  }

  fn submit_outside(edit self, _station: Int, ask: Ask, address: Address, take job: J) -> Ticket
      fails Error uses Clock, tasks {
    @desk.submit_outside(ask, address, job)
  }

  fn withdraw_outside(edit self, _station: Int, ticket: Ticket) -> Bool uses Clock, tasks {
    @desk.withdraw_outside(ticket)
  }

  fn porter(self, _station: Int, thread: Thread) -> tasks.Notify { @desk.porters[thread] }
  fn fetch_orders(edit self, _station: Int) -> List<Order<J>> { @desk.fetch_orders() }

  fn reading(self, _station: Int) -> Reading uses Clock {
    @crowding.reading(Clock.monotonic_micros())
  }

  fn note_crowding(edit self, _station: Int) uses Clock {
    @crowding.note_sign(Clock.monotonic_micros())
  }

  fn deliver(
    edit self,
    _station: Int,
    address: Address,
    take report: List<Outcome<J>>,
    has_backlog: Bool,
  ) uses tasks {
    @tray.deliver(address, report, has_backlog)
  }

  fn collect(edit self, _station: Int, address: Address) -> List<Outcome<J>>? uses tasks {
    report = @tray.collect(address)
    @tray.sweep()
    report
  }

  fn courier(self, _station: Int) -> tasks.Notify { @tray.courier }
  fn wants_courier(self, _station: Int) -> Bool { @tray.wants_courier }

  fn make_round(edit self, _station: Int, is_last: Bool) -> Bool uses tasks {
    @tray.make_round(is_last)
  }

  fn abandon(edit self, _station: Int, address: Address) uses tasks { @tray.abandon(address) }

  fn mailbox(self, _station: Int, thread: Thread) -> Mailbox {
    Mailbox { thread, bell: @bell, patience: Patience.new(), pool_size: @desk.scheduler.size }
  }

  fn post(edit self, _station: Int, take letter: Letter<J>) uses tasks {
    if @letter is not none { panic("a thread was sent two letters at once") }
    @letter = letter
    @bell.wake_all()
  }

  fn take_letter(edit self, _station: Int) -> Letter<J>? { @letter.take() }

  fn arrive(
    edit self,
    _station: Int,
    who: Attendee,
    take offer: Offer<J.Value>,
  ) -> Release<J.Value, Failure<J>>? {
    @meetings.arrive(who, offer)
  }

  fn next_piece(
    edit self,
    _station: Int,
    team: Team,
    take last: Ended<J.Value, Failure<J>>?,
  ) -> Count? {
    @meetings.next_piece(team, last)
  }

  fn give_up(edit self, _station: Int, who: Attendee) -> ThreadSet? { @meetings.give_up(who) }

  fn leave(
    edit self,
    _station: Int,
    who: Attendee,
    take outcome: Outcome<J>?,
  ) -> Departure<Outcome<J>> {
    @meetings.leave(who, outcome)
  }
}
