type SmallPool = Int where 1 <= it <= 6

test "random programs keep the rules in any order of threads" (size: SmallPool, seed: u32) {
  simulate(only: [], () => stress(size, 3, 2, seed))
}
