// The front desk keeps the scheduler, and who is waiting for each request. Its methods run under a
// lock that every team needs, so they only decide, and return orders that their caller carries out
// afterward.
//
// A caller from outside the pool may be stopped between any two steps, so it's given no orders.
// Those are left at the desk, and the porter of each thread that they're for is rung to fetch them.

part of teams

// Who asked for a team.
type Asker = caller(Address) | member(Thread)

// A request that's waiting. A member starts its own team, and so keeps its job.
type Pending<J: Job> = outside(Address, J) | nested(requester: Thread)

type Order<J: Job> = start(Grant, Pending<J>) | refuse(Pending<J>, Error) | stop(ThreadSet)

// What becomes of a request when it arrives.
type Admission<J: Job> = granted(Grant, Pending<J>) | queued(Ticket, List<Order<J>>)

type Desk<J: Job> {
  scheduler: Scheduler,
  is_open: Bool = false,
  pending: Map<Ticket, Pending<J>> = Map(),
  porters: List<tasks.Notify> = [],
  left_orders: List<Order<J>> = [],
}
  // Each decision is made at the time that the clock has just given.
  claim every method {
    before Scheduler.next(_, now) { last Clock.monotonic_micros returned now }
  }

fn Desk.open(edit self) -> PoolSize {
  if @is_open { panic("the pool is already being served") }
  @is_open = true
  @porters = List.filled_by(@scheduler.size, _ => tasks.Notify.new())
  @scheduler.size
}

// Refuses every waiting request, and stops the idle threads. The others stop as their teams end.
fn Desk.close(edit self) -> List<Order<J>> {
  if not @is_open { return [] }
  @is_open = false
  var orders = @fetch_orders()
  orders.push(:stop(@scheduler.idle))
  for ticket in @pending.keys().sorted() {
    @scheduler.withdraw(ticket)
    orders.push(:refuse(@take_pending(ticket), :canceled))
  }

  orders
}

fn Desk.submit(edit self, ask: Ask, take pending: Pending<J>) -> Admission<J> fails Error {
  if not @is_open { fail Error.canceled }
  ticket = @scheduler.submit(ask) else fail Error.too_large

  // With nobody else waiting, there's only one decision to be made.
  if @pending.is_empty() and ask.needed <= @scheduler.idle.count() {
    some(:start(grant)) = @scheduler.next(Clock.monotonic_micros())
      else panic("the oldest request starts as soon as it can")
    return :granted(grant, pending)
  }

  @pending[ticket] = pending
  :queued(ticket, @decide())
}

fn Desk.submit_outside(edit self, ask: Ask, address: Address, take job: J) -> Ticket fails Error {
  match take @submit(ask, :outside(address, job)) {
    :granted(grant, pending) => {
      @leave_order(:start(grant, pending))
      grant.ticket
    }
    :queued(ticket, orders) => {
      for order in take orders { @leave_order(order) }
      ticket
    }
  }
}

// Takes back a team's threads.
fn Desk.finish(edit self, ticket: Ticket) -> List<Order<J>> {
  lent = @scheduler.release(ticket)
  if @is_open { @decide() } else { [:stop(lent)] }
}

// Whether so many requests are waiting that the pool will be busy for a while without any more.
fn Desk.has_backlog(self) -> Bool { @pending.size > 4 * @scheduler.size }

// Gives up on a nested request. If it has already been answered, the answer may have been left for
// a porter, which a canceled thread can't count on.
fn Desk.withdraw(edit self, ticket: Ticket) -> List<Order<J>> {
  pending = @pending.swap_remove(ticket) else return @fetch_orders()
  @scheduler.withdraw(ticket)
  var orders = @decide()
  orders.push(:refuse(pending, :canceled))
  orders
}

// Returns whether the request was still waiting, in which case it gets no report. If its team has
// already started, that runs on.
fn Desk.withdraw_outside(edit self, ticket: Ticket) -> Bool {
  if @pending.swap_remove(ticket) is none { return false }
  @scheduler.withdraw(ticket)
  for order in take @decide() { @leave_order(order) }
  true
}

// The order's thread is waiting for it, so nothing keeps that thread's porter from running.
fn Desk.leave_order(edit self, take order: Order<J>) {
  thread = match order {
    :start(grant, :outside(_, _)) => (copy grant.lent).first() else panic("a team has a thread")
    :start(_, :nested(requester)) | :refuse(:nested(requester), _) => requester
    :refuse(:outside(_, _), _) | :stop(_) => panic("only closing the pool gives that order")
  }

  @left_orders.push(order)
  @porters[thread].wake_all()
}

fn Desk.fetch_orders(edit self) -> List<Order<J>> { replace(edit @left_orders, []) }

fn Desk.decide(edit self) -> List<Order<J>> {
  var orders = List<Order<J>>()
  while not @pending.is_empty() and @scheduler.next(Clock.monotonic_micros()) is some(decision) {
    orders.push(match decision {
      :start(grant) => :start(grant, @take_pending(grant.ticket))
      :refuse(ticket, :deadlock) => :refuse(@take_pending(ticket), :deadlock)
      :refuse(ticket, :would_delay) => :refuse(@take_pending(ticket), :would_delay)
    })
  }

  orders
}

fn Desk.take_pending(edit self, ticket: Ticket) -> Pending<J> {
  @pending.swap_remove(ticket) else panic("each queued request has an asker")
}
