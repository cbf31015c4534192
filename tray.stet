// Where reports wait for the callers outside the pool. It's plain data, with a lock of its own.
// Each request gets exactly one report, which is named by the bell that its caller waits on.

import tasks { Notify }

pub type Tray<Report: Owned> {
  // The pool's threads only add to a list, so that the maps stay in the cache of the callers' core.
  arrived: List<(Notify, Report)> = [],
  sorted: Map<Notify, Report> = Map(),
  abandoned: Set<Notify> = Set(),
}

pub fn Tray.new() -> Tray<Report> { Tray {} }

// The report is dropped if its caller has given up.
pub fn Tray.deliver(edit self, bell: Notify, take report: Report) {
  if @abandoned.has(bell) {
    _ = @abandoned.swap_remove(bell)
    return
  }

  @arrived.push((bell, report))
  bell.wake_all()
}

pub fn Tray.collect(edit self, bell: Notify) -> Report? {
  while @arrived.pop() is some((addressee, report)) { @sorted[addressee] = report }
  @sorted.swap_remove(bell)
}

pub fn Tray.abandon(edit self, bell: Notify) {
  if @collect(bell) is none { @abandoned.add(bell) }
}
