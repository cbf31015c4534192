// Decides whether a thread spins before it sleeps. Waking a thread takes tens of microseconds,
// which is as long as many a wait. But if there are more threads than cores, one that spins may be
// keeping the one that it's waiting for from running. A package can't count the cores, so this goes
// by how the waits turn out.
//
// Times are in microseconds.

import tasks

const longest_spin = 1000

// A spin that times out is paid for from what the thread's short waits have saved, or could have.
const cost_of_waking = 32
const most_credit = 8 * longest_spin

// A batch of polls takes under a microsecond.
const polls_in_batch = 16
const most_batches_in_micro = 8

// It's a sign of a crowd if a thread loses its core for this long as it spins, or if it's woken
// this soon after it gives the core up.
const telling_time = 200

// The callers' thread and other programs cause some too, so rarer ones than this are ignored.
const spins_per_stray_sign = 16

// The whole pool stops spinning for a while once it has seen enough signs, each soon after the
// last.
const enough_signs = 4
const most_between_signs = 3 * longest_spin
const shortest_rest = 10_000
const longest_rest = 1_000_000

// What the pool's threads have seen of each other's getting in the way.
pub type Crowding { signs: Int = 0, last_sign: Int = 0, rest: Int = 0, rests_until: Int = 0 }

pub fn Crowding.new() -> Crowding { Crowding {} }

pub data Reading { now: Int, is_crowded: Bool }

pub fn Crowding.reading(self, now: Int) -> Reading {
  Reading { now, is_crowded: now < @rests_until }
}

// A crowd that's still there after a rest earns a longer one.
pub fn Crowding.note_sign(edit self, now: Int) {
  if now < @rests_until { return }
  @signs = if now - @last_sign <= most_between_signs { @signs + 1 } else { 1 }
  @last_sign = now
  if @signs < enough_signs { return }
  is_lasting = now - @rests_until < max(@rest, 4 * shortest_rest)
  @rest = if is_lasting { (4 * @rest).clamp(shortest_rest, longest_rest) } else { shortest_rest }
  @rests_until = now + @rest
}

// One thread's record of its waits.
pub type Patience { credit: Int = 0, clean_spins: Int = 0 }

pub fn Patience.new() -> Patience { Patience {} }

// Waits until the watched key is woken, and returns false if the wait is canceled instead.
pub fn Patience.wait(
  edit self,
  watch: tasks.Watch,
  read: fn() -> Reading,
  note_sign: fn(),
) -> Bool {
  Reading { now: start, is_crowded } = read()
  spins = @credit >= longest_spin and not is_crowded
  var now = start, was_woken = false, saw_sign = false, batches = 0
  while spins and not was_woken and now < start + longest_spin {
    was_woken = poll(watch) else return false
    before = replace(edit now, read().now)
    if now - before > telling_time { saw_sign = true }

    // A simulation's time stands still until every thread sleeps.
    batches += 1
    if batches > most_batches_in_micro * (now - start + 1) { break }
  }

  if not was_woken {
    if watch.wait() is not :woke { return false }
    before = replace(edit now, read().now)
    if spins {
      @credit -= longest_spin
      if now - before < telling_time { saw_sign = true }
    }
  }

  if saw_sign {
    if replace(edit @clean_spins, 0) < spins_per_stray_sign { note_sign() }
  } else {
    @clean_spins += Int(spins)
  }

  if now - start < longest_spin { @credit = min(@credit + cost_of_waking, most_credit) }
  true
}

// Returns whether the key has been woken, or none if the task is canceled. Polling a lock instead
// would hold up whoever is bringing the news.
fn poll(watch: tasks.Watch) -> Bool? {
  for _ in 0..polls_in_batch {
    if tasks.sleep(0s) is not :woke { return none }
    if watch.was_woken() { return true }
  }

  false
}
