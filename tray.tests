fn Tray.is_empty(self) -> Bool {
  @arrived.is_empty() and @sorted.is_empty() and @abandoned.is_empty()
}

test "each caller gets its own report, once" {
  var tray = Tray<Int>.new()
  bells = List.filled_by(3, _ => Notify.new())
  expect tray.collect(bells[0]) is none
  for at, bell in bells { tray.deliver(bell, at) }
  expect [1, 0, 1, 2].map(at => tray.collect(bells[at])) == [1, 0, none, 2]
  expect tray.is_empty()
}

test "nothing is kept for a caller that gives up, before its report or after" {
  var tray = Tray<Int>.new()
  (early, late) = (Notify.new(), Notify.new())
  tray.abandon(early)
  tray.deliver(early, 1)
  tray.deliver(late, 2)
  tray.abandon(late)
  expect tray.is_empty()
}
