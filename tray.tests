fn Tray.is_empty(self) -> Bool {
  @arrived.is_empty() and @sorted.is_empty() and @abandoned.is_empty()
}

test "each caller gets its own report, once" {
  var tray = Tray<Int>.new()
  addresses = List.filled_by(3, _ => Address.new())
  expect tray.collect(addresses[0]) is none
  for at, address in addresses { tray.deliver(address, at, false) }
  expect [1, 0, 1, 2].map(at => tray.collect(addresses[at])) == [1, 0, none, 2]
  expect tray.is_empty()
}

test "nothing is kept for a caller that gives up, before its report or after" {
  var tray = Tray<Int>.new()
  (early, late) = (Address.new(), Address.new())
  tray.abandon(early)
  tray.deliver(early, 1, false)
  tray.deliver(late, 2, false)
  tray.abandon(late)
  expect tray.is_empty()
}

test "the reports of stopped callers don't pile up, and no other is dropped with them" {
  var tray = Tray<Int>.new()
  waiting = List.filled_by(each(0, 1, 20), _ => Address.new())
  for at, address in waiting { tray.deliver(address, at, false) }
  for _ in 0..100 {
    tray.deliver(tasks.isolated(Address.new), -1, false)
    expect tray.collect(Address.new()) is none
    tray.sweep()
    expect tray.sorted.size <= 2 * waiting.size
  }

  for at, address in waiting { expect tray.collect(address) == at }
}

// Delivers a report, and returns whether its caller was woken at once, and after the next round.
fn wakes(edit tray: Tray<Int>, has_backlog: Bool, is_last: Bool = false) -> (Bool, Bool) {
  address = Address.new()
  address.bell.watch(watch => {
    tray.deliver(address, 0, has_backlog)
    at_once = watch.was_woken()
    _ = tray.make_round(is_last)
    (at_once, watch.was_woken())
  })
}

test "a report is held only if there's a backlog and a round is sure to come" {
  var tray = Tray<Int>.new()
  expect wakes(edit tray, has_backlog: true) == (true, true)
  expect wakes(edit tray, has_backlog: true) == (false, true)
  expect wakes(edit tray, has_backlog: false) == (true, true)
  expect wakes(edit tray, has_backlog: true) == (true, true)
  expect wakes(edit tray, has_backlog: true, is_last: true) == (false, true)
  expect wakes(edit tray, has_backlog: true) == (true, true)
}
