// Sets of a pool's threads, as bit masks, so that forming a team allocates nothing.

// The runtime starts at most 256 threads, and the program keeps one for its own tasks.
pub const max_threads = 255

pub type Thread = Int where 0 <= it < max_threads
pub type ThreadCount = Int where 0 <= it <= max_threads

// Thread t is bit t % 64 of word t / 64.
pub type ThreadSet { words: [u64; 4] = [0; 4] }
  claim @words[3] >> 63 == 0

pub const no_threads = ThreadSet {}

// Returns the threads from 0 up to but not including `count`.
pub fn ThreadSet.below(count: ThreadCount) -> ThreadSet {
  claim every thread: Thread { result.has(thread) == (thread < count) }

  var set = no_threads
  for thread in 0..count { set.add(thread) }

  set
}

pub fn ThreadSet.add(edit self, thread: Thread) {
  claim every other: Thread { @has(other) == (other == thread or (old self).has(other)) }
  claim @count() == (old self).count() + Int(not (old self).has(thread))

  @words[thread / 64] = with_bit(@words[thread / 64], thread % 64)
}

pub fn ThreadSet.remove(edit self, thread: Thread) {
  claim every other: Thread { @has(other) == (other != thread and (old self).has(other)) }

  @words[thread / 64] &= ~(u64(1) << (thread % 64))
}

pub fn ThreadSet.has(self, thread: Thread) -> Bool {
  (@words[thread / 64] >> (thread % 64)) & 1 == 1
}

pub fn ThreadSet.count(self) -> Int {
  claim (result == 0) == (self == no_threads)

  prove every word: u64 { (word.count_ones() == 0) == (word == 0) } by bits

  @words[0].count_ones() + @words[1].count_ones() + @words[2].count_ones() + @words[3].count_ones()
}

pub fn ThreadSet.union(self, other: ThreadSet) -> ThreadSet {
  claim every thread: Thread { result.has(thread) == (@has(thread) or other.has(thread)) }
  claim result.count() >= @count() by {
    prove every at in 0..4 {
      (@words[at] | other.words[at]).count_ones() >= @words[at].count_ones()
    }
  }

  (a, b) = (@words, other.words)
  ThreadSet { words: [a[0] | b[0], a[1] | b[1], a[2] | b[2], a[3] | b[3]] }
}

pub fn ThreadSet.without(self, other: ThreadSet) -> ThreadSet {
  claim every thread: Thread {
    result.has(thread) == (@has(thread) and not other.has(thread))
  }

  (a, b) = (@words, other.words)
  ThreadSet { words: [a[0] & ~b[0], a[1] & ~b[1], a[2] & ~b[2], a[3] & ~b[3]] }
}

pub fn ThreadSet.overlaps(self, other: ThreadSet) -> Bool {
  claim result == any thread: Thread { @has(thread) and other.has(thread) }

  common = @without(@without(other))
  proof has_a_thread(common)
  common != no_threads
}

proof fn has_a_thread(set: ThreadSet) {
  claim set == no_threads or any thread: Thread { set.has(thread) }

  prove every at in 0..4 {
    if set.words[at] != 0 { set.has(at * 64 + set.words[at].trailing_zeros()) }
  }
}

pub spec fn ThreadSet.is_within(self, other: ThreadSet) -> Bool {
  every thread: Thread {
    if @has(thread) { other.has(thread) }
  }
}

pub proof fn part_is_no_larger(part: ThreadSet, whole: ThreadSet) {
  claim if part.is_within(whole) { part.count() <= whole.count() }

  if part.is_within(whole) {
    has_a_thread(part.without(whole))
    prove part.without(whole) == no_threads
    prove every at in 0..4 { part.words[at].count_ones() <= whole.words[at].count_ones() } by {
      prove part.words[at] & ~whole.words[at] == 0
    }
  }
}

// Returns the `count` lowest threads, or all of them if there are fewer.
pub fn ThreadSet.lowest(self, count: Size) -> ThreadSet {
  claim every thread: Thread {
    if result.has(thread) { @has(thread) }
  }

  claim result.count() == min(count, @count())

  a = lowest_bits(@words[0], count)
  b = lowest_bits(@words[1], count - a.count_ones())
  c = lowest_bits(@words[2], count - a.count_ones() - b.count_ones())
  d = lowest_bits(@words[3], count - a.count_ones() - b.count_ones() - c.count_ones())
  ThreadSet { words: [a, b, c, d] }
}

fn lowest_bits(word: u64, count: Size) -> u64 {
  claim result & ~word == 0 and result.count_ones() == min(count, word.count_ones())

  if count >= word.count_ones() { return word }
  var rest = word
  for dropped in 0..count {
    invariant rest & ~word == 0 and rest.count_ones() == word.count_ones() - dropped

    rest = without_lowest_bit(rest)
  }

  word & ~rest
}

fn with_bit(word: u64, bit: Int) -> u64 {
  require 0 <= bit < 64
  claim result.count_ones() == word.count_ones() + Int((word >> bit) & 1 == 0) by bits

  word | (u64(1) << bit)
}

fn without_lowest_bit(word: u64) -> u64 {
  require word != 0
  claim result & ~word == 0
  claim result.count_ones() == word.count_ones() - 1 by bits

  word & (word - 1)
}

pub fn ThreadSet.pop_lowest(edit self) -> Thread? {
  claim (result is none) == ((old self).count() == 0)
  claim @count() == (old self).count() - Int(result is not none)
  claim if result is some(lowest) { (old self).has(lowest) }
  claim every other: Thread { @has(other) == (result != other and (old self).has(other)) }

  for index in 0..4 {
    word = @words[index]
    if word != 0 {
      @words[index] = without_lowest_bit(word)
      return index * 64 + word.trailing_zeros()
    }
  }

  none
}

// A `for` visits the threads in ascending order.
pub ThreadSet is Iterator {
  fn next(edit self) -> Thread? { @pop_lowest() }
}
