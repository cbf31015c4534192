import random

fn Lengths.depth(self) -> Int {
  if self is :fork(fork) { max(fork.older.depth(), fork.younger.depth()) + 1 } else { 0 }
}

type Leaver = oldest | youngest | any_one

test "the tree stays shallow, whichever requests leave, and is empty once they all have" (
  seed: u32,
) {
  var rng = random.new(seed), tree: Lengths = :empty, tickets = List<Ticket>(), pushes = 0
  leaver = each(Leaver.all)
  for _ in 0..20 {
    for _ in 0..=rng.below(60) {
      tree.push(pushes, rng.below(100))
      tickets.push(pushes)
      pushes += 1
    }

    expect (1 << (tree.depth() / 2)) <= pushes
    for _ in 0..rng.below(tickets.size) {
      tree.remove(tickets.remove(match leaver {
        :oldest => 0
        :youngest => tickets.size - 1
        :any_one => rng.below(tickets.size)
      }))
    }
  }

  for ticket in tickets { tree.remove(ticket) }
  expect tree is :empty
}
