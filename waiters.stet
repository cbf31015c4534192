// The requests that are waiting for threads, in order of age.

import sorted { SortedMap }
import ./lengths { Lengths }
import ./scheduler { Ask, Micros, Ticket }
import ./thread_set { no_threads }

pub data Waiter { ticket: Ticket, ask: Ask }

// The queue is in two parts. A thread has at most one nested request waiting, so those can be gone
// through quickly. The other part may be very long, so nothing goes through that.
pub type Queue {
  outside: SortedMap<Ticket, Ask> = SortedMap.new(),
  pub readonly nested: List<Waiter> = [],
  pub readonly next_ticket: Ticket = 0,

  // The outside requests that have declared a length, by the number of threads that they need.
  declared: List<Lengths> = [],
}
  claim @outside.is_valid() and is_in_order(@nested)
  claim every ticket: Ticket {
    if @outside.get(ticket) is some(ask) { ticket < @next_ticket and ask.ancestors == no_threads }
  }
  claim every waiter in @nested {
    waiter.ticket < @next_ticket
      and waiter.ask.ancestors != no_threads
      and @outside.get(waiter.ticket) is none
  }
  claim every ticket: Ticket {
    every needed in 0..@declared.size {
      @declared[needed].get(ticket)
        == if @outside.get(ticket) is some(ask) and ask.needed == needed {
          ask.length
        } else {
          none
        }
    }
  }
  claim every ticket: Ticket {
    if @outside.get(ticket) is some(ask) { ask.needed < @declared.size }
  }

pub fn Queue.new() -> Queue { Queue {} }

// Adds a request, with a higher ticket than any before it.
pub fn Queue.push(edit self, ask: Ask) -> Ticket {
  claim result == old @next_ticket and @next_ticket == result + 1
  claim every waiter: Waiter {
    @has(waiter) == ((old self).has(waiter) or (waiter.ticket == result and waiter.ask == ask))
  }

  waiter = Waiter { ticket: @next_ticket, ask }
  @next_ticket += 1
  if ask.ancestors == no_threads {
    _ = @outside.put(waiter.ticket, ask)
    @declared.grow_to(ask.needed + 1, :empty)
    if ask.length is some(length) { @declared[ask.needed].push(waiter.ticket, length) }
  } else {
    @nested.push(waiter)
  }

  waiter.ticket
}

pub fn Queue.oldest(self) -> Waiter? {
  claim if result is some(first) { @has(first) }
  claim every waiter: Waiter {
    if @has(waiter) {
      result is some(first) and (first == waiter or first.ticket < waiter.ticket)
    }
  }

  outside = @outside.first() else return @nested.first()
  if @nested.first() is some(nested) and nested.ticket < outside.key {
    nested
  } else {
    Waiter { ticket: outside.key, ask: outside.value }
  }
}

// Returns the shortest length of the outside requests that need no more than `threads`.
pub fn Queue.shortest_outside(self, threads: Size) -> Micros? {
  Micros.of((try @declared.first_items(threads + 1).min_by(Lengths.shortest)).shortest())
}

// Returns the oldest outside request that needs no more than `threads`, and that has declared a
// length of no more than `longest`.
pub fn Queue.first_outside(self, threads: Size, longest: Micros) -> Waiter? {
  claim if result is some(first) { @has(first) and first.is_outside_within(threads, longest) }
  claim every waiter: Waiter {
    if @has(waiter) and waiter.is_outside_within(threads, longest) {
      result is some(first) and first.ticket <= waiter.ticket
    }
  }

  var first: Ticket? = none
  for needed, lengths in @declared.first_items(threads + 1) {
    invariant every ticket: Ticket {
      if @outside.get(ticket) is some(ask)
          and Waiter { ticket, ask }.is_outside_within(needed - 1, longest) {
        first is some(found) and found <= ticket
      }
    }

    if lengths.first_within(longest) is some(ticket) { first = min(ticket, first else ticket) }
  }

  ticket = try first
  Waiter { ticket, ask: @outside.get(ticket) else panic("each length is a waiting request's") }
}

fn Queue.take_nested(edit self, at: Size) -> Waiter {
  require at < @nested.size
  claim result == (old @nested)[at] and @has_lost_only(result.ticket, old self)

  @nested.remove(at)
}

// Drops a request, if it's there.
pub fn Queue.withdraw(edit self, ticket: Ticket) {
  claim @has_lost_only(ticket, old self)

  if @nested.find_where(waiter => waiter.ticket == ticket) is some(at) {
    _ = @take_nested(at)
  } else if @outside.remove(ticket) is some(ask) and ask.length is not none {
    @declared[ask.needed].remove(ticket)
  }
}

pub spec fn Queue.has(self, waiter: Waiter) -> Bool {
  @nested.has(waiter) or @outside.get(waiter.ticket) == waiter.ask
}

pub spec fn Waiter.is_outside_within(self, threads: Int, longest: Int) -> Bool {
  @ask.ancestors == no_threads
    and @ask.needed <= threads
    and @ask.length is some(length)
    and length <= longest
}

pub spec fn Queue.has_lost_only(self, ticket: Ticket, earlier: Queue) -> Bool {
  @next_ticket == earlier.next_ticket and every waiter: Waiter {
    @has(waiter) == (earlier.has(waiter) and waiter.ticket != ticket)
  }
}

// Whether a ticket has been given out, and its request has left the queue.
pub spec fn Queue.has_let_go_of(self, ticket: Ticket) -> Bool {
  ticket < @next_ticket and every waiter: Waiter {
    if @has(waiter) { waiter.ticket != ticket }
  }
}

spec fn is_in_order(waiters: [Waiter]) -> Bool {
  every later in 0..waiters.size {
    every earlier in 0..later { waiters[earlier].ticket < waiters[later].ticket }
  }
}
