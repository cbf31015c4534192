// The requests that are waiting for threads, in order of age.

import sorted { SortedSet }
import ./scheduler { Ask, Micros, Ticket }
import ./thread_set { no_threads }

pub data Waiter { ticket: Ticket, ask: Ask }

// The queue is in two parts. A thread has at most one nested request waiting, so those can be gone
// through quickly however long the other part is.
pub type Queue {
  pub readonly outside: Deque<Waiter> = Deque(),
  pub readonly nested: List<Waiter> = [],
  pub readonly next_ticket: Ticket = 0,

  // The threads needed, length and ticket of each outside request that has declared a length.
  declared: SortedSet<(Size, Micros, Ticket)> = SortedSet.new(),
}
  claim is_in_order(@outside.items()) and is_in_order(@nested)
  claim every waiter in @outside.items() {
    waiter.ticket < @next_ticket and waiter.ask.ancestors == no_threads
  }
  claim every waiter in @nested {
    waiter.ticket < @next_ticket and waiter.ask.ancestors != no_threads
  }
  claim every waiter in @nested {
    every other in @outside.items() { waiter.ticket != other.ticket }
  }

pub fn Queue.new() -> Queue { Queue {} }

// Adds a request, with a higher ticket than any before it.
pub fn Queue.push(edit self, ask: Ask) -> Ticket {
  claim result == old @next_ticket and @next_ticket == result + 1
  claim every waiter: Waiter {
    @has(waiter) == ((old self).has(waiter) or (waiter.ticket == result and waiter.ask == ask))
  }

  waiter = Waiter { ticket: @next_ticket, ask }
  @next_ticket += 1
  if ask.ancestors == no_threads {
    @outside.push_back(waiter)
    if ask.length is some(length) { _ = @declared.add((ask.needed, length, waiter.ticket)) }
  } else {
    @nested.push(waiter)
  }

  waiter.ticket
}

pub fn Queue.oldest(self) -> Waiter? {
  claim if result is some(first) { @has(first) }
  claim every waiter: Waiter {
    if @has(waiter) {
      result is some(first) and (first == waiter or first.ticket < waiter.ticket)
    }
  }

  nested = @nested.first() else return @outside.first()
  if @outside.first() is some(outside) and outside.ticket < nested.ticket {
    outside
  } else {
    nested
  }
}

// Returns the shortest length of the outside requests that need no more than `threads`.
pub fn Queue.shortest_outside(self, threads: Int) -> Micros? {
  var shortest: Micros? = none, size: Size = 0
  while size <= threads {
    var rest = @declared.iter().at_least((size, 0, 0))
    (needed, length, _) = rest.next() else break
    if needed > threads { break }
    shortest = min(length, shortest else length)
    size = needed + 1
  }

  shortest
}

pub fn Queue.remove_oldest(edit self, oldest: Waiter) {
  proved require @oldest() == oldest
  claim @has_lost_only(oldest.ticket, old self)

  if @nested.first()?.ticket == oldest.ticket { @nested.remove(0) } else { _ = @take_outside(0) }
}

pub fn Queue.take_nested(edit self, at: Size) -> Waiter {
  require at < @nested.size
  claim result == (old @nested)[at] and @has_lost_only(result.ticket, old self)

  @nested.remove(at)
}

pub fn Queue.take_outside(edit self, at: Size) -> Waiter {
  require at < @outside.size
  claim result == (old @outside.items())[at] and @has_lost_only(result.ticket, old self)

  waiter = @outside.remove(at)
  if waiter.ask.length is some(length) {
    _ = @declared.remove((waiter.ask.needed, length, waiter.ticket))
  }

  waiter
}

// Drops a request, if it's there.
pub fn Queue.withdraw(edit self, ticket: Ticket) {
  claim @has_lost_only(ticket, old self)

  if @nested.find_where(waiter => waiter.ticket == ticket) is some(at) {
    _ = @take_nested(at)
    return
  }

  // Requests that share a deadline give up oldest first, so this search is usually short.
  for at in 0..@outside.size {
    if @outside[at].ticket == ticket {
      _ = @take_outside(at)
      return
    }
  }
}

pub spec fn Queue.has(self, waiter: Waiter) -> Bool {
  @nested.has(waiter) or @outside.items().has(waiter)
}

pub spec fn Queue.has_lost_only(self, ticket: Ticket, earlier: Queue) -> Bool {
  @next_ticket == earlier.next_ticket and every waiter: Waiter {
    @has(waiter) == (earlier.has(waiter) and waiter.ticket != ticket)
  }
}

// Whether a ticket has been given out, and its request has left the queue.
pub spec fn Queue.has_let_go_of(self, ticket: Ticket) -> Bool {
  ticket < @next_ticket and every waiter: Waiter {
    if @has(waiter) { waiter.ticket != ticket }
  }
}

spec fn is_in_order(waiters: [Waiter]) -> Bool {
  every later in 0..waiters.size {
    every earlier in 0..later { waiters[earlier].ticket < waiters[later].ticket }
  }
}
