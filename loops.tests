import random

fn ranges(count: Count, piece_size: PieceSize?) -> List<(Count, Count)> {
  plan = Plan.new(:plain, count, piece_size)
  List.filled_by(plan.piece_count(), number => plan.range_of(number))
}

test "the indexes are cut into consecutive pieces, of which the last may be shorter" {
  expect ranges(10, 4) == [(0, 4), (4, 8), (8, 10)]
  expect ranges(8, 4) == [(0, 4), (4, 8)]
  expect ranges(10, 1000) == [(0, 10)]
  expect ranges(0, 1).is_empty()
}

test "the largest count and piece size don't overflow" {
  most = Int.max_value()
  expect ranges(most, most) == [(0, most)]
  expect ranges(most, most - 1) == [(0, most - 1), (most - 1, most)]
  expect ranges(1, most) == [(0, 1)]
}

test "a picked size makes 256 to 511 pieces, or one for each index of a smaller count" {
  count = each(0..1100) + each(0, 255_500, Int.max_value() - 1099)
  pieces = ranges(count, none)
  expect if count < 512 { pieces.size == count } else { 256 <= pieces.size <= 511 }
  expect pieces.sum(((first, end)) => end - first) == count
}

// What one thread would get, if it ran the pieces in order.
fn in_order(form: Form, endings: [Ending<Int, Int>]) -> Conclusion<Int, Int> {
  var values = List<Int>()
  for ending in endings {
    if ending is :failed(failure) { return :failed(failure) }
    if ending is :returned(value) { values.push(value) }
  }

  if form is :plain { :done } else { :gathered(values) }
}

test "a loop ends as it would on one thread, whatever order its pieces end in" (seed: u32) {
  var rng = random.new(seed)
  form = each(Form.all)
  endings: List<Ending<Int, Int>> = List.filled_by(rng.below(12), number => {
    if rng.below(6) == 0 {
      :failed(number)
    } else if form is :plain {
      :done
    } else {
      :returned(-number)
    }
  })

  var shared = Loop<Int, Int>.new(Plan { form, count: endings.size, piece_size: 1 })
  var members: List<Count?> = List.filled(1 + rng.below(5), none), taken = 0, has_failed = false
  while not members.is_empty() {
    at = rng.below(members.size)
    last = members[at].map(number => Ended { number, ending: endings[number] })
    if last?.ending is some(:failed(_)) { has_failed = true }
    members[at] = shared.next_piece(last)
    if has_failed or taken == endings.size {
      expect members.swap_remove(at) is none
    } else {
      expect members[at] == taken
      taken += 1
    }
  }

  expect shared.conclude() == in_order(form, endings)
}

test "the proof's turns include those of a real loop" {
  plan = Plan { form: :gathering, count: 3, piece_size: 1 }
  endings: List<Ending<Int, Int>> = [:returned(6), :returned(22), :returned(17)]
  expect play(plan, endings, [none, none, 1, 2, 0]) == :gathered([6, 22, 17])
  expect play(plan, endings, [none, none, 1, 2]) is none
}
