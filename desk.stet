// The front desk keeps the scheduler, and who is waiting for each request. Its methods run under a
// lock that every team needs, so they only decide, and return orders that their caller carries out
// afterward.

part of teams

// Who asked for a team. A caller's bell is its own, so it also names the request's report.
type Asker = caller(bell: tasks.Notify) | member(Thread)

// A request that's waiting. A member starts its own team, and so keeps its job.
type Pending<J: Job> = outside(bell: tasks.Notify, J) | nested(requester: Thread)

type Order<J: Job> = start(Grant, Pending<J>) | refuse(Pending<J>, Error) | stop(ThreadSet)

// What becomes of a request when it arrives.
type Admission<J: Job> = granted(Grant, Pending<J>) | queued(Ticket, List<Order<J>>)

type Desk<J: Job> {
  scheduler: Scheduler,
  is_open: Bool = false,
  pending: Map<Ticket, Pending<J>> = Map(),
}

fn Desk.open(edit self) -> PoolSize {
  if @is_open { panic("the pool is already being served") }
  @is_open = true
  @scheduler.size
}

// Refuses every waiting request, and stops the idle threads. The others stop as their teams end.
fn Desk.close(edit self) -> List<Order<J>> {
  if not @is_open { return [] }
  @is_open = false
  var orders: List<Order<J>> = [:stop(@scheduler.idle)]
  for ticket in @pending.keys().sorted() {
    @scheduler.withdraw(ticket)
    orders.push(:refuse(@take_pending(ticket), :canceled))
  }

  orders
}

fn Desk.submit(edit self, ask: Ask, take pending: Pending<J>) -> Admission<J> fails Error {
  if not @is_open { fail Error.canceled }
  ticket = @scheduler.submit(ask) else fail Error.too_large

  // With nobody else waiting, there's only one decision to be made.
  if @pending.is_empty() and ask.needed <= @scheduler.idle.count() {
    some(:start(grant)) = @scheduler.next(Clock.monotonic_micros())
      else panic("the oldest request starts as soon as it can")
    return :granted(grant, pending)
  }

  @pending[ticket] = pending
  :queued(ticket, @decide())
}

// Takes back a team's threads.
fn Desk.finish(edit self, ticket: Ticket) -> List<Order<J>> {
  lent = @scheduler.release(ticket)
  if @is_open { @decide() } else { [:stop(lent)] }
}

// Whether so many requests are waiting that the pool will be busy for a while without any more.
fn Desk.has_backlog(self) -> Bool { @pending.size > 4 * @scheduler.size }

// Gives up on a request. If its team has already started, that runs on.
fn Desk.withdraw(edit self, ticket: Ticket) -> List<Order<J>> {
  pending = @pending.swap_remove(ticket) else return []
  @scheduler.withdraw(ticket)
  var orders = @decide()
  orders.push(:refuse(pending, :canceled))
  orders
}

fn Desk.decide(edit self) -> List<Order<J>> {
  var orders = List<Order<J>>()
  while not @pending.is_empty() and @scheduler.next(Clock.monotonic_micros()) is some(decision) {
    orders.push(match decision {
      :start(grant) => :start(grant, @take_pending(grant.ticket))
      :refuse(ticket, :deadlock) => :refuse(@take_pending(ticket), :deadlock)
      :refuse(ticket, :would_delay) => :refuse(@take_pending(ticket), :would_delay)
    })
  }

  orders
}

fn Desk.take_pending(edit self, ticket: Ticket) -> Pending<J> {
  @pending.swap_remove(ticket) else panic("each queued request has an asker")
}
