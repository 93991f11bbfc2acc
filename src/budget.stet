// The disk space that dumps take when several processes crash together.
part proofs/budget

pub type Crashes = Int where it >= 1

// The first `servers` processes may yet start workers, which would inherit their settings. So each
// of them counts as `crashes` alike processes.
pub data Budget { bytes: Int, crashes: Crashes, servers: Size = 0 } where bytes >= 0

// How many dumps the worst case has. If there are fewer processes than crashes, they all crash.
pub fn Budget.crash_count(self, processes: Size) -> Int {
  if @servers > 0 and processes > 0 { @crashes } else { min(@crashes, processes) }
}

// No dump in the worst case is smaller than this, since an unborn worker could take its place.
fn Budget.largest_unborn(self, sizes: [Int]) -> Int {
  proved require sizes.all(size => size >= 0)
  claim result == @largest_server(sizes)

  sizes.first_items(@servers).max() else 0
}

// The total of the largest dumps. There can be too many unborn workers to list, or to add up in an
// Int.
pub fn Budget.worst_case(self, sizes: [Int]) -> i128 {
  proved require sizes.all(size => size >= 0)
  claim result == @most_needed(sizes)

  unborn = @largest_unborn(sizes)
  i128(@crashes) * unborn
    + sizes.sorted().last_items(@crashes).sum(size => i128(max(size - unborn, 0)))
}

// Returns a size limit for each dump that leaves it as much room to grow as the others.
pub fn Budget.limits(self, sizes: [Int]) -> List<Int> {
  proved require sizes.all(size => size >= 0)
  proved require @most_needed(sizes) <= @bytes
  claim result.size == sizes.size
  claim every i in 0..sizes.size { result[i] >= sizes[i] }
  claim @holds_any_crash(result)

  if sizes.is_empty() { return [] }
  crashes = @crash_count(sizes.size)

  // A small dump can grow as far as the smallest one in the worst case without adding to it.
  var threshold = @largest_unborn(sizes)
  if crashes <= sizes.size {
    threshold = max(threshold, sizes.sorted()[sizes.size - crashes])
  }

  share = Int(@bytes - @worst_case(sizes)) / crashes
  limits = sizes.map(size => max(size, threshold) + share)

  proof needed_by_threshold(self, sizes)
  proof limits_by_threshold(self, sizes, limits, threshold, share)
  limits
}

spec fn largest(sizes: [Int]) -> Int {
  claim result >= 0 and every size in sizes { size <= result }
  claim result == 0 or sizes.has(result)

  if sizes.is_empty() { 0 } else { max(sizes[0], largest(sizes[1..])) }
}

spec fn Budget.largest_server(self, sizes: [Int]) -> Int {
  largest(sizes[..min(@servers, sizes.size)])
}

spec fn excess(sizes: [Int], threshold: Int) -> Int { sizes.sum(size => max(size - threshold, 0)) }

// The least budget that holds any crash, as most_needed_is_exact shows.
pub spec fn Budget.most_needed(self, sizes: [Int]) -> Int {
  unborn = @largest_server(sizes)
  @crashes * unborn + excess(sizes.sorted()[max(sizes.size - @crashes, 0)..], unborn)
}

// Whichever processes crash, up to the stated number, dumps of these sizes fit. They do even if all
// the other crashes are of workers that were started later, by the server with the largest dump.
pub spec fn Budget.holds_any_crash(self, dumps: [Int]) -> Bool {
  every crashed: [Bool] {
    if crashed.size == dumps.size and crashed.count(did => did) <= @crashes {
      disk_used(dumps, crashed) + @used_by_unborn(dumps, crashed) <= @bytes
    }
  }
}

spec fn Budget.used_by_unborn(self, dumps: [Int], crashed: [Bool]) -> Int {
  (@crashes - crashed.count(did => did)) * @largest_server(dumps)
}

pub spec fn disk_used(dumps: [Int], crashed: [Bool]) -> Int {
  if dumps.is_empty() or crashed.is_empty() { return 0 }
  disk_used(dumps[1..], crashed[1..]) + if crashed[0] { dumps[0] } else { 0 }
}
