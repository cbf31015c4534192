// The front desk keeps the scheduler, the jobs that are waiting, and the reports of teams that have
// ended. Its methods run under a lock, so they only decide, and return orders that their caller
// carries out afterward.

part of teams

// A job that's waiting for its team. The bell wakes its caller.
type Pending<J: Job> { job: J, bell: tasks.Notify }

type Order<J: Job> { team: Team, threads: ThreadSet, job: J }

type Reply<J: Job> { bell: tasks.Notify, report: List<Outcome<J>>? = none }

type Desk<J: Job> {
  scheduler: Scheduler,
  is_open: Bool = false,
  pending: Map<Ticket, Pending<J>> = Map(),
  replies: Map<Ticket, Reply<J>> = Map(),
}

fn Desk.open(edit self) -> PoolSize {
  if @is_open { panic("the pool is already being served") }
  @is_open = true
  @scheduler.size
}

// Returns the threads to stop.
fn Desk.close(edit self) -> ThreadSet {
  @is_open = false
  ThreadSet.below(@scheduler.size)
}

fn Desk.submit(edit self, ask: Ask, take pending: Pending<J>) -> (Ticket, List<Order<J>>)
    fails Error {
  ticket = @scheduler.submit(ask) else fail Error.too_large
  @replies[ticket] = Reply { bell: pending.bell }
  @pending[ticket] = pending
  (ticket, @decide())
}

// Takes back a team's threads, and tells its caller how it ended.
fn Desk.finish(edit self, ticket: Ticket, take report: List<Outcome<J>>) -> List<Order<J>> {
  @scheduler.release(ticket)
  if edit @replies.get(ticket) is some(reply) {
    reply.report = report
    reply.bell.wake_all()
  }

  @decide()
}

fn Desk.collect(edit self, ticket: Ticket) -> List<Outcome<J>>? {
  if @replies.get(ticket)?.report is none { return none }
  (try @replies.swap_remove(ticket)).report
}

fn Desk.decide(edit self) -> List<Order<J>> {
  var orders = List<Order<J>>()
  while @scheduler.next() is some(grant) { orders.push(@order_for(grant)) }
  orders
}

fn Desk.order_for(edit self, grant: Grant) -> Order<J> {
  pending = @pending.swap_remove(grant.ticket) else panic("each queued request has a job")
  home = (copy grant.lent).first() else panic("a team has a thread")
  team = Team { ticket: grant.ticket, home, size: grant.lent.count() }
  Order { team, threads: grant.lent, job: pending.job }
}
