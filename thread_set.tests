fn set_of(threads: [Thread]) -> ThreadSet {
  var set = no_threads
  for thread in threads { set.add(thread) }
  set
}

fn ascending(threads: [Thread]) -> List<Thread> {
  var sorted = threads.sorted()
  sorted.dedup()
  sorted
}

test "a set agrees with a sorted list" (a: List<Thread>, b: List<Thread>, count: u8) {
  expect set_of(a).list() == ascending(a)
  expect set_of(a).count() == ascending(a).size
  expect b.all(thread => set_of(a).has(thread) == a.has(thread))
  expect set_of(a).union(set_of(b)).list() == ascending(a + b)
  expect set_of(a).without(set_of(b)).list() == ascending(a.filter(thread => not b.has(thread)))
  expect set_of(a).overlaps(set_of(b)) == a.any(thread => b.has(thread))
  expect set_of(a).lowest(count).list() == ascending(a).first_items(count)

  var rest = set_of(a)
  for thread in b { rest.remove(thread) }
  expect rest == set_of(a).without(set_of(b))
}

test "sets cross the boundaries between words" {
  count = each(0..=max_threads)
  all = ThreadSet.below(max_threads)
  expect ThreadSet.below(count).count() == count
  expect all.lowest(count) == ThreadSet.below(count)
  expect all.without(all.lowest(count)).first() == Thread.of(count)
}
