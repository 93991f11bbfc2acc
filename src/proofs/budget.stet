// Why the worst case and the limits are right. These lemmas charge each crash a flat threshold,
// plus what all the dumps have above it. An unborn worker has nothing above any of these
// thresholds.
part of budget

pub proof fn most_needed_is_exact(budget: Budget, sizes: [Int]) {
  require not sizes.is_empty() and sizes.all(size => size >= 0)
  claim budget.holds_any_crash(sizes) == (budget.most_needed(sizes) <= budget.bytes)

  spec crashes = dumps_in_worst_case(budget, sizes)
  spec threshold = smallest_in_worst_case(budget, sizes)
  needed_by_threshold(budget, sizes)
  if budget.most_needed(sizes) <= budget.bytes {
    limits_by_threshold(budget, sizes, sizes, threshold, 0)
  } else {
    // The largest processes crash, and then as many unborn workers as make up the number.
    if crashes <= sizes.size { counts_around(sizes, crashes, threshold) }
    spec ties = crashes - sizes.count(size => size > threshold)
    spec crashed = largest_ones(sizes, threshold, ties)
    largest_ones_by_threshold(sizes, threshold, ties)

    // That's a crash that doesn't fit.
    prove disk_used(sizes, crashed) + budget.used_by_unborn(sizes, crashed) > budget.bytes
  }
}

pub proof fn smaller_dumps_fit(budget: Budget, dumps: [Int], smaller: [Int]) {
  require budget.holds_any_crash(dumps) and smaller.size == dumps.size
  require every i in 0..dumps.size { smaller[i] <= dumps[i] }
  claim budget.holds_any_crash(smaller)
}

pub proof fn larger_dumps_need_more(budget: Budget, smaller: [Int], larger: [Int]) {
  require smaller.size == larger.size
  require every i in 0..larger.size { 0 <= smaller[i] <= larger[i] }
  claim budget.most_needed(smaller) <= budget.most_needed(larger)

  if not larger.is_empty() {
    needed_by_threshold(budget, larger)
    needed_by_any_threshold(budget, smaller, smallest_in_worst_case(budget, larger))
  }
}

spec fn dumps_in_worst_case(budget: Budget, sizes: [Int]) -> Int {
  if budget.servers > 0 { budget.crashes } else { min(budget.crashes, sizes.size) }
}

spec fn smallest_in_worst_case(budget: Budget, sizes: [Int]) -> Int {
  born = sizes.sorted().get(sizes.size - dumps_in_worst_case(budget, sizes)) else 0
  max(born, budget.largest_server(sizes))
}

proof fn needed_by_threshold(budget: Budget, sizes: [Int]) {
  require not sizes.is_empty()

  spec crashes = dumps_in_worst_case(budget, sizes)
  spec threshold = smallest_in_worst_case(budget, sizes)
  claim budget.most_needed(sizes) == crashes * threshold + excess(sizes, threshold)

  spec sorted = sizes.sorted()
  spec first = max(sizes.size - budget.crashes, 0)
  raising_threshold(sorted[first..], budget.largest_server(sizes), threshold)
  prove excess(sizes, threshold) == excess(sorted[first..], threshold)
}

proof fn needed_by_any_threshold(budget: Budget, sizes: [Int], threshold: Int) {
  require threshold >= budget.largest_server(sizes)
  claim budget.most_needed(sizes)
    <= dumps_in_worst_case(budget, sizes) * threshold + excess(sizes, threshold)

  spec sorted = sizes.sorted()
  spec first = max(sizes.size - budget.crashes, 0)
  raising_threshold(sorted[first..], budget.largest_server(sizes), threshold)
  prove excess(sorted[first..], threshold) <= excess(sizes, threshold)
}

proof fn any_crash_by_threshold(
  sizes: [Int],
  limits: [Int],
  crashed: [Bool],
  threshold: Int,
  share: Int,
) {
  require sizes.size == limits.size and sizes.size == crashed.size
  require every i in 0..sizes.size { limits[i] <= max(sizes[i], threshold) + share }
  claim disk_used(limits, crashed)
    <= crashed.count(did => did) * (threshold + share) + excess(sizes, threshold)

  if not sizes.is_empty() {
    any_crash_by_threshold(sizes[1..], limits[1..], crashed[1..], threshold, share)
  }
}

proof fn limits_by_threshold(
  budget: Budget,
  sizes: [Int],
  limits: [Int],
  threshold: Int,
  share: Int,
) {
  require sizes.size == limits.size and threshold >= 0 and share >= 0
  require every i in 0..sizes.size { limits[i] <= max(sizes[i], threshold) + share }
  require every i in 0..min(budget.servers, sizes.size) { sizes[i] <= threshold }

  spec crashes = dumps_in_worst_case(budget, sizes)

  require crashes * (threshold + share) + excess(sizes, threshold) <= budget.bytes

  claim budget.holds_any_crash(limits)

  prove budget.largest_server(limits) <= threshold + share
  prove every crashed: [Bool] {
    if crashed.size == limits.size and crashed.count(did => did) <= budget.crashes {
      disk_used(limits, crashed) + budget.used_by_unborn(limits, crashed) <= budget.bytes
    }
  } by {
    any_crash_by_threshold(sizes, limits, crashed, threshold, share)
  }
}

proof fn raising_threshold(sizes: [Int], low: Int, high: Int) {
  require low <= high
  claim excess(sizes, low) <= sizes.size * (high - low) + excess(sizes, high)
  claim if sizes.all(size => size >= high) {
    excess(sizes, low) == sizes.size * (high - low) + excess(sizes, high)
  }

  if not sizes.is_empty() { raising_threshold(sizes[1..], low, high) }
}

// Picks every dump that's over the threshold, and the first `ties` that are at it.
spec fn largest_ones(sizes: [Int], threshold: Int, ties: Int) -> [Bool] {
  if sizes.is_empty() { return [] }
  is_tie = sizes[0] == threshold and ties > 0
  [is_tie or sizes[0] > threshold]
    + largest_ones(sizes[1..], threshold, if is_tie { ties - 1 } else { ties })
}

proof fn largest_ones_by_threshold(sizes: [Int], threshold: Int, ties: Int) {
  require ties >= 0

  spec crashed = largest_ones(sizes, threshold, ties)
  spec count = crashed.count(did => did)
  claim crashed.size == sizes.size
  claim count
    == sizes.count(size => size > threshold) + min(ties, sizes.count(size => size == threshold))
  claim disk_used(sizes, crashed) == count * threshold + excess(sizes, threshold)

  if not sizes.is_empty() {
    spec is_tie = sizes[0] == threshold and ties > 0
    largest_ones_by_threshold(sizes[1..], threshold, if is_tie { ties - 1 } else { ties })
  }
}

proof fn counts_around(sizes: [Int], crashes: Int, threshold: Int) {
  require 1 <= crashes <= sizes.size

  spec sorted = sizes.sorted()
  spec first = sizes.size - crashes

  require threshold >= sorted[first]

  claim sizes.count(size => size > threshold) <= crashes
  claim if threshold == sorted[first] {
    sizes.count(size => size > threshold) + sizes.count(size => size == threshold) >= crashes
  }

  prove sorted == sorted[..first] + sorted[first..]
  prove sorted[..first].count(size => size > threshold) == 0
  prove sorted.count(size => size > threshold) <= crashes
  if threshold == sorted[first] {
    prove sorted[first..].count(size => size >= threshold) == crashes
    prove sorted.count(size => size >= threshold) >= crashes
  }
}
