// The front desk keeps the scheduler, the jobs that are waiting, and the reports of teams that have
// ended. Its methods run under a lock, so they only decide, and return orders that their caller
// carries out afterward.

part of teams

type Asker = caller(bell: tasks.Notify) | member(Thread)

// A job that's waiting for its team. If it's nested, `requester` is the thread that asked.
type Pending<J: Job> { job: J, requester: Thread? }

// What each member is told of a new team. `family` is its threads, and those of its ancestors.
type Charter { team: Team, is_nested: Bool, family: ThreadSet, pool_size: PoolSize }

type Order<J: Job> =
  | start(Charter, lent: ThreadSet, J)
  | refuse(requester: Thread, Error)
  | stop(ThreadSet)

// What an outside caller is waiting for, and the bell that wakes it.
type Reply<J: Job> { bell: tasks.Notify, report: List<Outcome<J>>? = none }

type Desk<J: Job> {
  scheduler: Scheduler,
  is_open: Bool = false,
  pending: Map<Ticket, Pending<J>> = Map(),
  replies: Map<Ticket, Reply<J>> = Map(),
}

fn Desk.open(edit self) -> PoolSize {
  if @is_open { panic("the pool is already being served") }
  @is_open = true
  @scheduler.size
}

// Refuses every waiting request, and stops the idle threads. The others stop as their teams end.
fn Desk.close(edit self) -> List<Order<J>> {
  if not @is_open { return [] }
  @is_open = false
  var orders: List<Order<J>> = [:stop(@scheduler.idle)]
  for ticket in @pending.keys().sorted() {
    @scheduler.withdraw(ticket)
    @refuse(ticket, :canceled, edit orders)
  }

  orders
}

fn Desk.submit(edit self, ask: Ask, take job: J, asker: Asker) -> (Ticket, List<Order<J>>)
    fails Error {
  if not @is_open { fail Error.canceled }
  ticket = @scheduler.submit(ask) else fail Error.too_large
  match asker {
    :member(thread) => @pending[ticket] = Pending { job, requester: thread }
    :caller(bell) => {
      @pending[ticket] = Pending { job, requester: none }
      @replies[ticket] = Reply { bell }
    }
  }

  (ticket, @decide())
}

// Takes back a team's threads. If it has an outside caller, that's given the report.
fn Desk.finish(edit self, ticket: Ticket, take report: List<Outcome<J>>?) -> List<Order<J>> {
  lent = @scheduler.release(ticket)
  if take report is some(outcomes) { @reply(ticket, outcomes) }
  if @is_open { @decide() } else { [:stop(lent)] }
}

// Gives up on a request. If its team has already started, that runs on.
fn Desk.withdraw(edit self, ticket: Ticket) -> List<Order<J>> {
  _ = @replies.swap_remove(ticket)
  if not @pending.has(ticket) { return [] }
  @scheduler.withdraw(ticket)
  var orders = @decide()
  @refuse(ticket, :canceled, edit orders)
  orders
}

fn Desk.collect(edit self, ticket: Ticket) -> List<Outcome<J>>? {
  if @replies.get(ticket)?.report is none { return none }
  (try @replies.swap_remove(ticket)).report
}

fn Desk.decide(edit self) -> List<Order<J>> {
  var orders = List<Order<J>>()
  while @scheduler.next(Clock.monotonic_micros()) is some(decision) {
    match decision {
      :start(grant) => orders.push(@order_to_start(grant))
      :refuse(ticket) => @refuse(ticket, :deadlock, edit orders)
    }
  }

  orders
}

fn Desk.refuse(edit self, ticket: Ticket, error: Error, edit orders: List<Order<J>>) {
  match @take_pending(ticket).requester {
    some(thread) => orders.push(:refuse(thread, error))
    none => @reply(ticket, [:stopped(error)])
  }
}

// The report is dropped if its caller has given up.
fn Desk.reply(edit self, ticket: Ticket, take report: List<Outcome<J>>) {
  edit reply = @replies.get(ticket) else return
  reply.report = report
  reply.bell.wake_all()
}

fn Desk.order_to_start(edit self, grant: Grant) -> Order<J> {
  Pending { job, requester } = @take_pending(grant.ticket)
  is_nested = requester is not none
  home = requester else (copy grant.lent).first() else panic("a team has a thread")
  team = Team { ticket: grant.ticket, home, size: grant.lent.count() + Int(is_nested) }
  :start(
    Charter { team, is_nested, family: grant.family, pool_size: @scheduler.size },
    grant.lent,
    job,
  )
}

fn Desk.take_pending(edit self, ticket: Ticket) -> Pending<J> {
  @pending.swap_remove(ticket) else panic("each queued request has a job")
}
