// The disk space that dumps take when several processes crash together.

pub type Crashes = Int where it >= 1

pub data Budget { bytes: Int, crashes: Crashes } where bytes >= 0

// The total of the largest dumps. If there are fewer processes than crashes, they all crash.
pub fn worst_case(sizes: [Int], crashes: Crashes) -> Int {
  claim result == sum_of_largest(sizes, crashes)

  sizes.sorted().last_items(crashes).sum()
}

// Returns a size limit for each dump that leaves it as much room to grow as the others.
pub fn Budget.limits(self, sizes: [Int]) -> List<Int> {
  proved require sizes.all(size => size >= 0)
  proved require sum_of_largest(sizes, @crashes) <= @bytes
  claim result.size == sizes.size
  claim every i in 0..sizes.size { result[i] >= sizes[i] }
  claim @holds_any_crash(result)

  if sizes.is_empty() { return [] }
  crashes = min(@crashes, sizes.size)

  // A small dump can grow as far as the smallest one in the worst case without adding to it.
  threshold = sizes.sorted()[sizes.size - crashes]
  share = (@bytes - worst_case(sizes, @crashes)) / crashes
  limits = sizes.map(size => max(size, threshold) + share)

  proof largest_by_threshold(sizes, crashes)
  prove every crashed: [Bool] {
    if crashed.size == sizes.size and crashed.count(did => did) <= @crashes {
      disk_used(limits, crashed) <= @bytes
    }
  } by {
    any_crash_by_threshold(sizes, limits, crashed, threshold, share)
  }

  limits
}

pub spec fn sum_of_largest(sizes: [Int], crashes: Crashes) -> Int {
  sizes.sorted()[max(sizes.size - crashes, 0)..].sum()
}

// Whichever processes crash, up to the stated number, dumps of these sizes fit.
pub spec fn Budget.holds_any_crash(self, dumps: [Int]) -> Bool {
  every crashed: [Bool] {
    if crashed.size == dumps.size and crashed.count(did => did) <= @crashes {
      disk_used(dumps, crashed) <= @bytes
    }
  }
}

pub spec fn disk_used(dumps: [Int], crashed: [Bool]) -> Int {
  if dumps.is_empty() or crashed.is_empty() { return 0 }
  disk_used(dumps[1..], crashed[1..]) + if crashed[0] { dumps[0] } else { 0 }
}

pub proof fn smaller_dumps_fit(budget: Budget, dumps: [Int], smaller: [Int]) {
  require budget.holds_any_crash(dumps) and smaller.size == dumps.size
  require every i in 0..dumps.size { smaller[i] <= dumps[i] }
  claim budget.holds_any_crash(smaller)
}

pub proof fn larger_dumps_need_more(smaller: [Int], larger: [Int], crashes: Crashes) {
  require smaller.size == larger.size
  require every i in 0..larger.size { smaller[i] <= larger[i] }
  claim sum_of_largest(smaller, crashes) <= sum_of_largest(larger, crashes)

  if not larger.is_empty() {
    spec count = min(crashes, larger.size)
    spec threshold = larger.sorted()[larger.size - count]
    largest_by_threshold(larger, count)
    largest_by_any_threshold(smaller, count, threshold)
  }
}

// The next three lemmas charge each crash a flat threshold, plus what all the dumps have above it.
spec fn excess(sizes: [Int], threshold: Int) -> Int { sizes.sum(size => max(size - threshold, 0)) }

proof fn largest_by_threshold(sizes: [Int], crashes: Crashes) {
  require crashes <= sizes.size

  spec sorted = sizes.sorted()
  spec first = sizes.size - crashes
  spec threshold = sorted[first]
  claim sum_of_largest(sizes, crashes) == crashes * threshold + excess(sizes, threshold)

  prove excess(sorted[first..], threshold) == sorted[first..].sum() - crashes * threshold
}

proof fn largest_by_any_threshold(sizes: [Int], crashes: Crashes, threshold: Int) {
  require crashes <= sizes.size
  claim sum_of_largest(sizes, crashes) <= crashes * threshold + excess(sizes, threshold)

  spec sorted = sizes.sorted()
  spec first = sizes.size - crashes
  prove sorted[first..].sum() <= crashes * threshold + excess(sorted[first..], threshold)
}

proof fn any_crash_by_threshold(
  sizes: [Int],
  limits: [Int],
  crashed: [Bool],
  threshold: Int,
  share: Int,
) {
  require sizes.size == limits.size and sizes.size == crashed.size
  require every i in 0..sizes.size { limits[i] <= max(sizes[i], threshold) + share }
  claim disk_used(limits, crashed)
    <= crashed.count(did => did) * (threshold + share) + excess(sizes, threshold)

  if not sizes.is_empty() {
    any_crash_by_threshold(sizes[1..], limits[1..], crashed[1..], threshold, share)
  }
}
