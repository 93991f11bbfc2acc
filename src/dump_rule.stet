// The kernel's rule for what goes in a dump, and proofs that the estimates cover it. None of this
// runs. It's written from vma_dump_size in fs/coredump.c and not from our classes, so that a slip
// in those can't hide here. It shares only the tests for a kernel mapping and for DAX.
import ./budget { Budget }
import ./classes
import ./estimate {
  Estimates, counted_bytes, may_hold, preamble_bytes, reserved_bytes, smallest_page,
}
import ./filter { Filter, Kind }
import ./planner { Candidate }
import ./process { Snapshot }
import ./smaps { Region }

// What the kernel goes by, and /proc doesn't show.
pub data Hidden {
  was_written: Bool,  // the region has ever had a private page
  has_link: Bool,     // its file has a name somewhere
  is_elf: Bool,
}

// All that we assume of the hidden facts. A debugger's discarded write breaks the second part.
pub spec fn Hidden.agrees_with(self, region: Region) -> Bool {
  flags = region.flags
  name = region.name
  was_writable = flags.writable or flags.accounted or (flags.no_reserve and flags.may_write)
  is_labeled_shmem = name.starts_with("[anon_shmem:")
  is_deleted = name.ends_with(" (deleted)")
  is_made_up =
    name == "/dev/zero (deleted)" or name.starts_with("/SYSV") or name.starts_with("/memfd:")

  (@was_written or not region.has_private_pages)
    and (not @was_written or region.has_private_pages or was_writable or region.device is none)
    and (@has_link or is_deleted or is_labeled_shmem)
    and not (@has_link and (is_labeled_shmem or (is_deleted and is_made_up)))
}

// No region is let off the proofs below by assumptions that it can't meet.
pub proof fn some_facts_agree(region: Region) {
  claim any hidden: Hidden { hidden.agrees_with(region) }

  spec has_link =
    not (region.name.ends_with(" (deleted)") or region.name.starts_with("[anon_shmem:"))
  prove Hidden { was_written: region.has_private_pages, has_link, is_elf: false }.agrees_with(
    region
  )
}

// How much longer the region makes a dump.
pub spec fn length(snapshot: Snapshot, region: Region, hidden: Hidden, filter: Filter) -> Int {
  flags = region.flags
  if classes.is_kernel_mapping(region) { return region.size }
  if flags.dont_dump { return 0 }
  if classes.is_dax(region, snapshot.dax_devices) {
    return whole_if(region, filter, if flags.is_shared { :shared_dax } else { :private_dax })
  }

  if flags.hugetlb {
    return whole_if(region, filter, if flags.is_shared { :shared_huge } else { :private_huge })
  }

  if flags.device_io { return 0 }
  if flags.is_shared {
    return whole_if(region, filter, if hidden.has_link { :shared_file } else { :shared_anon })
  }

  if hidden.was_written and filter.has(:private_anon) { return region.size }
  if region.device is none { return 0 }
  if filter.has(:private_file) { return region.size }
  has_header = region.offset == 0 and flags.readable and hidden.is_elf
  if has_header and filter.has(:elf_headers) {
    min(smallest_page(snapshot), region.size)
  } else {
    0
  }
}

spec fn whole_if(region: Region, filter: Filter, kind: Kind) -> Int {
  if filter.has(kind) { region.size } else { 0 }
}

// The most disk that the region takes. Anonymous memory with no pages is dumped as holes.
pub spec fn disk(snapshot: Snapshot, region: Region, hidden: Hidden, filter: Filter) -> Int {
  is_anonymous = region.device is none and not region.flags.is_shared
  is_holes = is_anonymous and not region.has_private_pages and not classes.is_kernel_mapping(region)
  if is_holes { 0 } else { length(snapshot, region, hidden, filter) }
}

// Whatever /proc hides, the memory in a dump takes no more disk than the estimate has left after
// the headers and notes, and is no longer than that plus the reserved total.
pub proof fn estimates_cover_the_dump(snapshot: Snapshot, hidden: [Hidden], filter: Filter) {
  require hidden.size == snapshot.regions.size
  require every i, region in snapshot.regions { hidden[i].agrees_with(region) }

  spec regions = snapshot.regions
  spec indexes = range_list(0, regions.size)
  claim if Estimates.of(snapshot) returns estimates
      and preamble_bytes(snapshot, smallest_page(snapshot)) returns preamble {
    preamble + indexes.sum(i => disk(snapshot, regions[i], hidden[i], filter))
        <= estimates.under(filter)
      and preamble + indexes.sum(i => length(snapshot, regions[i], hidden[i], filter))
        <= estimates.under(filter) + estimates.reserved
  }

  prove every i in 0..regions.size {
    disk(snapshot, regions[i], hidden[i], filter) <= counted_bytes(snapshot, regions[i], filter)
      and length(snapshot, regions[i], hidden[i], filter)
        <= counted_bytes(snapshot, regions[i], filter) + reserved_bytes(snapshot, regions[i])
  } by {
    region_is_covered(snapshot, regions[i], hidden[i], filter)
  }
}

proof fn region_is_covered(snapshot: Snapshot, region: Region, hidden: Hidden, filter: Filter) {
  require hidden.agrees_with(region)

  spec counted = counted_bytes(snapshot, region, filter)
  claim disk(snapshot, region, hidden, filter) <= counted
  claim length(snapshot, region, hidden, filter) <= counted + reserved_bytes(snapshot, region)
}

// If switching a kind on would put more of any region in the dump, the kind counts as left out.
pub proof fn no_kind_is_overlooked(
  snapshot: Snapshot,
  region: Region,
  hidden: Hidden,
  kept: Filter,
  kind: Kind,
) {
  require snapshot.regions.has(region) and hidden.agrees_with(region) and kept.has(:private_anon)
  require length(snapshot, region, hidden, kept.adding(kind))
    != length(snapshot, region, hidden, kept)
  claim if Estimates.of(snapshot) returns estimates { estimates.leaves_out(kept, kind) }

  prove may_hold(snapshot, region, kind)
}

// Memory that the process hasn't opted out of, and that isn't hugetlb, DAX or a device's.
pub spec fn is_ordinary(snapshot: Snapshot, region: Region) -> Bool {
  flags = region.flags
  not (flags.dont_dump
    or flags.hugetlb
    or flags.device_io
    or classes.is_dax(region, snapshot.dax_devices))
}

// A shared cache is dumped whole if both shared kinds are ranked, in either order, and both fit.
// `place` is that of the later one, and `other` is any filters that show that they fit.
pub proof fn shared_cache_is_dumped(
  candidates: [Candidate],
  budget: Budget,
  ranking: [Kind],
  filters: [Filter],
  other: [Filter],
  place: Int,
  at: Int,
  snapshot: Snapshot,
  cache: Region,
  hidden: Hidden,
) {
  require 0 <= place < ranking.size
    and 0 <= at < candidates.size
    and filters.size == candidates.size
  require candidates.size <= planner.longest_list
  require planner.follows_ranking(candidates, budget, ranking, filters)
  require ranking[..place + 1].has(:shared_anon) and ranking[..place + 1].has(:shared_file)
  require planner.keeps_what_comes_first(other, filters, ranking, place, at)
  require other[at].has(:shared_anon) and other[at].has(:shared_file)
  require planner.all_fit(candidates, budget, other)
  require snapshot.regions.has(cache) and hidden.agrees_with(cache)
  require cache.flags.is_shared and is_ordinary(snapshot, cache)
  claim if Estimates.of(snapshot) returns measured
      and candidates[at].estimates.kinds == measured.kinds {
    length(snapshot, cache, hidden, filters[at]) == cache.size
  }

  spec kind: Kind = if hidden.has_link { :shared_file } else { :shared_anon }
  spec first = ranking[..place + 1].find(kind) else 0

  // Whichever kind the kernel goes by had its turn, and `other` shows that it fit then.
  prove planner.is_settled(candidates, budget, ranking, filters, first, at)
  prove planner.keeps_what_comes_first(other, filters, ranking, first, at)
  prove not candidates[at].estimates.leaves_out(filters[at], kind)
  prove classes.is_kernel_mapping(cache) or may_hold(snapshot, cache, kind)
}
