// Carries out what the front desk has decided, once its lock has been let go.

part of teams

fn carry_out<J: Job>(take orders: List<Order<J>>) {
  for order in take orders { obey(order) }
}

fn obey<J: Job>(take order: Order<J>) {
  match take order {
    :start(grant, :outside(address, job)) => form_outside_team(grant, address, job)
    :start(grant, :nested(requester)) => Pool<J>.post(mailbox_of(requester), :granted(grant))
    :refuse(:outside(address, _), error) =>
      Pool<J>.deliver(out_tray, address, [:failed(:error(error))], false)
    :refuse(:nested(requester), error) => Pool<J>.post(mailbox_of(requester), :refused(error))
    :stop(threads) => for thread in copy threads { Pool<J>.post(mailbox_of(thread), :stop) }
  }
}

fn close<J: Job>() {
  carry_out(Pool<J>.close(front_desk))
  Pool<J>.courier(out_tray).wake_all()
}
