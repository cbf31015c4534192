// Where reports wait for the callers outside the pool. It's plain data, with a lock of its own.
// A request gets at most one report, which is named by the bell that its caller waits on.
//
// The callers' thread takes a core from the pool each time that it's woken. So while the pool has a
// backlog and reports keep coming, a courier on that thread hands them out in rounds.

import tasks { Notify }

pub type Tray<Report: Owned> {
  // The pool's threads only add to a list, so that the maps stay in the cache of the callers' core.
  arrived: List<(Notify, Report)> = [],
  sorted: Map<Notify, Report> = Map(),
  abandoned: Set<Notify> = Set(),
  is_round_due: Bool = false,
  pub readonly wants_courier: Bool = false,
  pub readonly courier: Notify,
}
  // Only the courier says whether it's coming back.
  claim every pub method except [make_round] { @is_round_due == old @is_round_due }

pub fn Tray.new() -> Tray<Report> {
  claim not result.is_round_due
  claim every bell: Notify {
    result.report_for(bell) is none and not result.abandoned.has(bell)
  }

  Tray { courier: Notify.new() }
}

// The report is dropped if its caller has given up.
pub fn Tray.deliver(edit self, bell: Notify, take report: Report, has_backlog: Bool) {
  claim @has_changed_only(bell, old self) and not @abandoned.has(bell)
  claim if (old @abandoned).has(bell) {
    identical(@report_for(bell), (old self).report_for(bell))
  } else {
    identical(@report_for(bell), some(old report))
  }

  // Its caller is woken now, or else in a round that's due.
  claim (old @abandoned).has(bell)
    or ring(bell) called
    or (has_backlog and @is_round_due and @arrived.any(entry => entry.0 == bell))
  claim every at, entry in old @arrived { @arrived.get(at)?.0 == entry.0 }

  if @abandoned.has(bell) {
    _ = @abandoned.swap_remove(bell)
    return
  }

  @arrived.push((bell, report))
  if has_backlog {
    @wants_courier = true
    if @is_round_due { return }
    @courier.wake_all()
  }

  ring(bell)
}

// Returns whether the courier has to make another round soon.
pub fn Tray.make_round(edit self, is_last: Bool) -> Bool {
  claim every bell: Notify { @is_same_for(bell, old self) }
  claim every entry in old @arrived { ring(entry.0) called }
  claim result == @is_round_due and not (is_last and result)

  @hand_out()
  @is_round_due = replace(edit @wants_courier, false) and not is_last
  @is_round_due
}

pub fn Tray.collect(edit self, bell: Notify) -> Report? {
  claim identical(result, (old self).report_for(bell)) and @report_for(bell) is none
  claim @has_changed_only(bell, old self) and identical(@abandoned, old @abandoned)
  claim every entry in old @arrived { ring(entry.0) called }

  @hand_out()
  @sorted.swap_remove(bell)
}

pub fn Tray.abandon(edit self, bell: Notify) {
  claim @report_for(bell) is none and @has_changed_only(bell, old self)
  claim @abandoned.has(bell) == ((old @abandoned).has(bell) or (old self).report_for(bell) is none)
  claim every entry in old @arrived { ring(entry.0) called }

  if @collect(bell) is none { @abandoned.add(bell) }
}

fn Tray.hand_out(edit self) {
  claim @arrived.is_empty() and every bell: Notify { @is_same_for(bell, old self) }
  claim every entry in old @arrived { ring(entry.0) called }

  @arrived.reverse()
  while @arrived.pop() is some((bell, report)) {
    spec done = old @arrived.size - @arrived.size

    invariant done >= 0
    invariant every at, entry in @arrived {
      identical(entry, (old @arrived)[old @arrived.size - 1 - at])
    }

    invariant every at in 0..done { ring((old @arrived)[at].0) called }
    invariant every other: Notify {
      identical(@sorted.get(other), latest_for(other, (old @arrived)[..done], old @sorted))
    }

    @sorted[bell] = report
    ring(bell)
  }
}

// A claim can name this, but not `wake_all`.
fn ring(bell: Notify) { bell.wake_all() }

// The claims above use these definitions.

// What a caller would collect.
spec fn Tray.report_for(self, bell: Notify) -> Report? { latest_for(bell, @arrived, @sorted) }

spec fn latest_for<Report: Owned>(
  bell: Notify,
  entries: [(Notify, Report)],
  earlier: Map<Notify, Report>,
) -> Report? {
  last = entries.last() else return earlier.get(bell)
  if last.0 == bell { last.1 } else { latest_for(bell, entries[..entries.size - 1], earlier) }
}

spec fn Tray.is_same_for(self, bell: Notify, earlier: Tray<Report>) -> Bool {
  identical(@report_for(bell), earlier.report_for(bell))
    and @abandoned.has(bell) == earlier.abandoned.has(bell)
}

spec fn Tray.has_changed_only(self, bell: Notify, earlier: Tray<Report>) -> Bool {
  every other: Notify { other == bell or @is_same_for(other, earlier) }
}
