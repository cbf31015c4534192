// The front desk keeps the scheduler, the jobs that are waiting, and the reports of teams that have
// ended. Its methods run under a lock, so they only decide, and return orders that their caller
// carries out afterward.

part of teams

type Asker = caller(bell: tasks.Notify) | member(Thread)

// A job that's waiting for its team. If it's nested, `requester` is the thread that asked.
type Pending<J: Job> { job: J, requester: Thread? }

// What each member is told of a new team. `family` is its threads, and those of its ancestors.
type Charter { team: Team, is_nested: Bool, family: ThreadSet, pool_size: PoolSize }

type Order<J: Job> = start(Charter, lent: ThreadSet, J) | refuse(requester: Thread, Error)

// What an outside caller is waiting for, and the bell that wakes it.
type Reply<J: Job> { bell: tasks.Notify, report: List<Outcome<J>>? = none }

type Desk<J: Job> {
  scheduler: Scheduler,
  is_open: Bool = false,
  pending: Map<Ticket, Pending<J>> = Map(),
  replies: Map<Ticket, Reply<J>> = Map(),
}

fn Desk.open(edit self) -> PoolSize {
  if @is_open { panic("the pool is already being served") }
  @is_open = true
  @scheduler.size
}

// Returns the threads to stop.
fn Desk.close(edit self) -> ThreadSet {
  @is_open = false
  ThreadSet.below(@scheduler.size)
}

fn Desk.submit(edit self, ask: Ask, take job: J, asker: Asker) -> (Ticket, List<Order<J>>)
    fails Error {
  ticket = @scheduler.submit(ask) else fail Error.too_large
  match asker {
    :member(thread) => @pending[ticket] = Pending { job, requester: thread }
    :caller(bell) => {
      @pending[ticket] = Pending { job, requester: none }
      @replies[ticket] = Reply { bell }
    }
  }

  (ticket, @decide())
}

// Takes back a team's threads. If it has an outside caller, that's given the report.
fn Desk.finish(edit self, ticket: Ticket, take report: List<Outcome<J>>?) -> List<Order<J>> {
  @scheduler.release(ticket)
  if edit @replies.get(ticket) is some(reply) {
    reply.report = report
    reply.bell.wake_all()
  }

  @decide()
}

fn Desk.collect(edit self, ticket: Ticket) -> List<Outcome<J>>? {
  if @replies.get(ticket)?.report is none { return none }
  (try @replies.swap_remove(ticket)).report
}

fn Desk.decide(edit self) -> List<Order<J>> {
  var orders = List<Order<J>>()
  while @scheduler.next(Clock.monotonic_micros()) is some(decision) {
    orders.push(match decision {
      :start(grant) => @order_to_start(grant)
      :refuse(ticket) =>
        :refuse(@take_pending(ticket).requester else panic("it's nested"), :deadlock)
    })
  }

  orders
}

fn Desk.order_to_start(edit self, grant: Grant) -> Order<J> {
  Pending { job, requester } = @take_pending(grant.ticket)
  is_nested = requester is not none
  home = requester else (copy grant.lent).first() else panic("a team has a thread")
  team = Team { ticket: grant.ticket, home, size: grant.lent.count() + Int(is_nested) }
  :start(
    Charter { team, is_nested, family: grant.family, pool_size: @scheduler.size },
    grant.lent,
    job,
  )
}

fn Desk.take_pending(edit self, ticket: Ticket) -> Pending<J> {
  @pending.swap_remove(ticket) else panic("each queued request has a job")
}
