// Where reports wait for the callers outside the pool. It's plain data, with a lock of its own.
// Each request gets exactly one report, which is named by the bell that its caller waits on.
//
// The callers' thread takes a core from the pool each time that it's woken. So while the pool has a
// backlog and reports keep coming, a courier on that thread hands them out in rounds.

import tasks { Notify }

pub type Tray<Report: Owned> {
  // The pool's threads only add to a list, so that the maps stay in the cache of the callers' core.
  arrived: List<(Notify, Report)> = [],
  sorted: Map<Notify, Report> = Map(),
  abandoned: Set<Notify> = Set(),
  is_round_due: Bool = false,
  pub readonly wants_courier: Bool = false,
  pub readonly courier: Notify,
}

pub fn Tray.new() -> Tray<Report> { Tray { courier: Notify.new() } }

// The report is dropped if its caller has given up.
pub fn Tray.deliver(edit self, bell: Notify, take report: Report, has_backlog: Bool) {
  if @abandoned.has(bell) {
    _ = @abandoned.swap_remove(bell)
    return
  }

  @arrived.push((bell, report))
  if has_backlog {
    @wants_courier = true
    if @is_round_due { return }
    @courier.wake_all()
  }

  bell.wake_all()
}

// Returns whether the courier has to make another round soon.
pub fn Tray.make_round(edit self, is_last: Bool) -> Bool {
  @hand_out()
  @is_round_due = replace(edit @wants_courier, false) and not is_last
  @is_round_due
}

pub fn Tray.collect(edit self, bell: Notify) -> Report? {
  @hand_out()
  @sorted.swap_remove(bell)
}

pub fn Tray.abandon(edit self, bell: Notify) {
  if @collect(bell) is none { @abandoned.add(bell) }
}

fn Tray.hand_out(edit self) {
  @arrived.reverse()
  while @arrived.pop() is some((bell, report)) {
    @sorted[bell] = report
    bell.wake_all()
  }
}
