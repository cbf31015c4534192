// The lengths that waiting requests have declared, in a tree that's in order of age. Each fork
// knows the shortest length below it, so finding the oldest that's short enough takes one walk
// down.

import ./scheduler { Micros, Ticket }

pub type Lengths = empty | leaf(Ticket, Micros) | fork(Fork)

pub type Fork { older: Lengths, middle: Ticket, younger: Lengths, shortest: Int, height: Int }
  claim every ticket: Ticket {
    (@older.get(ticket) is none or ticket < @middle)
      and (@younger.get(ticket) is none or ticket >= @middle)
  }
  claim @shortest == min(@older.shortest(), @younger.shortest())

pub spec fn Lengths.get(self, ticket: Ticket) -> Micros? {
  claim if result is some(length) { @shortest() <= length }

  match self {
    :empty => none
    :leaf(own, length) => if own == ticket { length } else { none }
    :fork(fork) => if ticket < fork.middle {
      fork.older.get(ticket)
    } else {
      fork.younger.get(ticket)
    }
  }
}

// In an empty tree, this is longer than any length.
pub fn Lengths.shortest(self) -> Int {
  match self {
    :empty => Int.max_value()
    :leaf(_, length) => length
    :fork(fork) => fork.shortest
  }
}

// Returns the oldest request whose length is no more than `longest`.
pub fn Lengths.first_within(self, longest: Micros) -> Ticket? {
  claim (result is none) == (@shortest() > longest)
  claim if result is some(first) { @get(first) is some(length) and length <= longest }
  claim every ticket: Ticket {
    if @get(ticket) is some(length) and length <= longest {
      result is some(first) and first <= ticket
    }
  }

  if @shortest() > longest { return none }
  match self {
    :empty => none
    :leaf(ticket, _) => ticket
    :fork(fork) => fork.older.first_within(longest) else fork.younger.first_within(longest)
  }
}

// Adds the youngest request. A tree only grows once its younger half is as high as its older one,
// so each two levels take at least twice as many pushes.
pub fn Lengths.push(edit self, ticket: Ticket, length: Micros) {
  proved require every other: Ticket { @get(other) is none or other < ticket }
  claim every other: Ticket {
    @get(other) == if other == ticket { some(length) } else { (old self).get(other) }
  }

  if edit self is :fork(fork)
      and fork.middle <= ticket
      and fork.younger.height() < fork.older.height() {
    fork.younger.push(ticket, length)
    fork.shortest = min(fork.older.shortest(), fork.younger.shortest())
    return
  }

  (shortest, height) = (min(@shortest(), length), @height() + 1)
  self = match replace(edit self, :empty) {
    :empty => :leaf(ticket, length)
    older => :fork(Fork { older, middle: ticket, younger: :leaf(ticket, length), shortest, height })
  }
}

// Drops a request, if it's there.
pub fn Lengths.remove(edit self, ticket: Ticket) {
  claim every other: Ticket {
    @get(other) == if other == ticket { none } else { (old self).get(other) }
  }

  match edit self {
    :empty => {}
    :leaf(own, _) => if own == ticket { self = :empty }
    :fork(fork) => {
      if ticket < fork.middle { fork.older.remove(ticket) } else { fork.younger.remove(ticket) }
      fork.shortest = min(fork.older.shortest(), fork.younger.shortest())
      fork.height = max(fork.older.height(), fork.younger.height()) + 1
      if fork.older is :empty {
        self = replace(edit fork.younger, :empty)
      } else if fork.younger is :empty {
        self = replace(edit fork.older, :empty)
      }
    }
  }
}

fn Lengths.height(self) -> Int {
  if self is :fork(fork) { fork.height } else { 0 }
}
