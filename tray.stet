// Where reports wait for the callers outside the pool. It's plain data, with a lock of its own.
// A request gets at most one report, under an address of its own.
//
// The callers' thread takes a core from the pool each time that it's woken. So while the pool has a
// backlog and reports keep coming, a courier on that thread hands them out in rounds.

import tasks { Notify, UnitId }

// The bell that a caller waits on, and the unit of work that it's part of.
pub data Address { bell: Notify, unit: UnitId }

pub fn Address.new() -> Address { Address { bell: Notify.new(), unit: tasks.current_unit() } }

pub type Tray<Report: Owned> {
  // The pool's threads only add to a list, so that the maps stay in the cache of the callers' core.
  arrived: List<(Address, Report)> = [],
  sorted: Map<Address, Report> = Map(),
  abandoned: Set<Address> = Set(),
  sweep_above: Int = 0,
  is_round_due: Bool = false,
  pub readonly wants_courier: Bool = false,
  pub readonly courier: Notify,
}
  // Only the courier says whether it's coming back.
  claim every pub method except [make_round] { @is_round_due == old @is_round_due }

pub fn Tray.new() -> Tray<Report> {
  claim not result.is_round_due
  claim every address: Address {
    result.report_for(address) is none and not result.abandoned.has(address)
  }

  Tray { courier: Notify.new() }
}

// The report is dropped if its caller has given up.
pub fn Tray.deliver(edit self, address: Address, take report: Report, has_backlog: Bool) {
  claim @has_changed_only(address, old self) and not @abandoned.has(address)
  claim if (old @abandoned).has(address) {
    identical(@report_for(address), (old self).report_for(address))
  } else {
    identical(@report_for(address), some(old report))
  }

  // Its caller is woken now, or else in a round that's due.
  claim (old @abandoned).has(address)
    or ring(address) called
    or (has_backlog and @is_round_due and @arrived.any(entry => entry.0 == address))
  claim every at, entry in old @arrived { @arrived.get(at)?.0 == entry.0 }

  if @abandoned.has(address) {
    _ = @abandoned.swap_remove(address)
    return
  }

  @arrived.push((address, report))
  if has_backlog {
    @wants_courier = true
    if @is_round_due { return }
    @courier.wake_all()
  }

  ring(address)
}

// Returns whether the courier has to make another round soon.
pub fn Tray.make_round(edit self, is_last: Bool) -> Bool {
  claim every address: Address { @is_same_for(address, old self) }
  claim every entry in old @arrived { ring(entry.0) called }
  claim result == @is_round_due and not (is_last and result)

  @hand_out()
  @is_round_due = replace(edit @wants_courier, false) and not is_last
  @is_round_due
}

pub fn Tray.collect(edit self, address: Address) -> Report? {
  claim identical(result, (old self).report_for(address)) and @report_for(address) is none
  claim @has_changed_only(address, old self) and identical(@abandoned, old @abandoned)
  claim every entry in old @arrived { ring(entry.0) called }

  @hand_out()
  @sorted.swap_remove(address)
}

pub fn Tray.abandon(edit self, address: Address) {
  claim @report_for(address) is none and @has_changed_only(address, old self)
  claim @abandoned.has(address)
    == ((old @abandoned).has(address) or (old self).report_for(address) is none)
  claim every entry in old @arrived { ring(entry.0) called }

  if @collect(address) is none { @abandoned.add(address) }
}

// Drops the reports of callers that were stopped. It only looks once the reports have doubled in
// number, so it can be called for each one.
pub fn Tray.sweep(edit self) {
  claim every address: Address {
    @is_same_for(address, old self) or is_stopped(address) returned true
  }

  claim identical(@arrived, old @arrived)

  @sweep_above = min(@sweep_above, 2 * @sorted.size)
  if @sorted.size <= @sweep_above { return }
  for address in @sorted.keys() {
    if is_stopped(address) { _ = @sorted.swap_remove(address) }
  }

  @sweep_above = 2 * @sorted.size
}

fn Tray.hand_out(edit self) {
  claim @arrived.is_empty() and every address: Address { @is_same_for(address, old self) }
  claim every entry in old @arrived { ring(entry.0) called }

  @arrived.reverse()
  while @arrived.pop() is some((address, report)) {
    spec done = old @arrived.size - @arrived.size

    invariant done >= 0
    invariant every at, entry in @arrived {
      identical(entry, (old @arrived)[old @arrived.size - 1 - at])
    }

    invariant every at in 0..done { ring((old @arrived)[at].0) called }
    invariant every other: Address {
      identical(@sorted.get(other), latest_for(other, (old @arrived)[..done], old @sorted))
    }

    @sorted[address] = report
    ring(address)
  }
}

// A claim can name these, but not what they call.
fn ring(address: Address) { address.bell.wake_all() }
fn is_stopped(address: Address) -> Bool { address.unit.has_ended() }

// The claims above use these definitions.

// What a caller would collect.
spec fn Tray.report_for(self, address: Address) -> Report? {
  latest_for(address, @arrived, @sorted)
}

spec fn latest_for<Report: Owned>(
  address: Address,
  entries: [(Address, Report)],
  earlier: Map<Address, Report>,
) -> Report? {
  last = entries.last() else return earlier.get(address)
  if last.0 == address { last.1 } else { latest_for(address, entries[..entries.size - 1], earlier) }
}

spec fn Tray.is_same_for(self, address: Address, earlier: Tray<Report>) -> Bool {
  identical(@report_for(address), earlier.report_for(address))
    and @abandoned.has(address) == earlier.abandoned.has(address)
}

spec fn Tray.has_changed_only(self, address: Address, earlier: Tray<Report>) -> Bool {
  every other: Address { other == address or @is_same_for(other, earlier) }
}
