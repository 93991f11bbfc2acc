// Chooses a filter and a size limit for each process.
part proofs/planner

import ./budget as budgets { Budget }
import ./estimate { Estimates }
import ./filter { Filter, Kind, essential }
import ./process { Settings }
import ./smaps { PageSize }

// `ceiling` is the largest dump that the process's own limits and --max-limit let it write.
pub data Candidate { estimates: Estimates, ceiling: u64 }

pub spec fn Candidate.is_fixed(self, bytes: Size, page_size: PageSize) -> Bool {
  @ceiling == bytes
    and @estimates.page_size == page_size
    and @estimates.kinds.bits == 0
    and every kept: Filter { @estimates.under(kept) == bytes }
}

// A dump that takes just `bytes`, whatever the plan, since no kind can be added to it.
pub fn Candidate.fixed(bytes: Size, page_size: PageSize) -> Candidate {
  claim result.is_fixed(bytes, page_size)

  by_filter = Frozen.of(List.filled(filter.filter_count, bytes))
  Candidate {
    estimates: Estimates { by_filter, kinds: Filter { bits: 0 }, reserved: 0, page_size },
    ceiling: u64(bytes),
  }
}

pub fn Candidate.smallest_dump(self) -> Size { @estimates.under(essential) }

fn Candidate.is_capped(self) -> Bool { @smallest_dump() > @ceiling }

// The kernel pads a dump's headers to a whole page, and doesn't count that toward the limit. So a
// process that outgrows a limit with part of a page in it could take the rest of that page too.
fn Candidate.limit(self, share: Int) -> u64 {
  require share >= 0
  claim result % @estimates.page_size == 0
  claim result <= min(share, @ceiling) < result + @estimates.page_size

  most = min(u64(share), @ceiling)
  most - most % u64(@estimates.page_size)
}

// The most that a dump can take under `limit`, padding included.
pub spec fn Candidate.most_disk(self, limit: Int) -> Int {
  page = @estimates.page_size
  if limit % page == 0 { limit } else { limit - limit % page + page }
}

pub spec fn padded_limits(candidates: [Candidate], chosen: [Settings]) -> [Int] {
  range_list(0, min(candidates.size, chosen.size))
    .map(at => candidates[at].most_disk(chosen[at].limit))
}

// Even the smallest dumps are over the budget, or one is capped. `needed` is their worst case.
pub data Shortfall { needed: i128 }

pub spec fn least_budget(candidates: [Candidate], budget: Budget) -> Int {
  budget.most_needed(candidates.map(candidate => candidate.smallest_dump()))
}

pub spec fn adds_only(kept: Filter, ranking: [Kind]) -> Bool {
  every kind: Kind {
    if kept.has(kind) { kind == :private_anon or ranking.has(kind) }
  }
}

spec fn dump_sizes(candidates: [Candidate], filters: [Filter]) -> [Int] {
  range_list(0, min(candidates.size, filters.size))
    .map(at => Int(candidates[at].estimates.under(filters[at])))
}

// With these filters, the largest dumps are within the budget, and no dump is over its ceiling.
pub spec fn all_fit(candidates: [Candidate], budget: Budget, filters: [Filter]) -> Bool {
  filters.size == candidates.size
    and budget.most_needed(dump_sizes(candidates, filters)) <= budget.bytes
    and every at, candidate in candidates {
      candidate.estimates.under(filters[at]) <= candidate.ceiling
    }
}

// Whether `other` has every process's stacks and heap, and all that `filters` has of the kinds that
// are ranked above `place`. For the processes before `at`, that goes for the kind at `place` too.
pub spec fn keeps_what_comes_first(
  other: [Filter],
  filters: [Filter],
  ranking: [Kind],
  place: Int,
  at: Int,
) -> Bool {
  other.size == filters.size and every owner, kept in filters {
    every kind: Kind {
      if kept.has(kind) and comes_first(ranking, place, at, kind, owner) { other[owner].has(kind) }
    }
  }
}

pub spec fn comes_first(ranking: [Kind], place: Int, at: Int, kind: Kind, owner: Int) -> Bool {
  kind == :private_anon or any higher, ranked in ranking {
    ranked == kind and (higher < place or (higher == place and owner < at))
  }
}

// The kind at `place` is left out of process `at` only if no filters that have it would fit, even
// ones that give up everything that's ranked lower or isn't ranked.
pub spec fn is_settled(
  candidates: [Candidate],
  budget: Budget,
  ranking: [Kind],
  filters: [Filter],
  place: Int,
  at: Int,
) -> Bool {
  opaque
  kind = ranking.get(place) else return false
  candidate = candidates.get(at) else return false
  kept = filters.get(at) else return false
  if not candidate.estimates.leaves_out(kept, kind) { return true }
  every other: [Filter] {
    if keeps_what_comes_first(other, filters, ranking, place, at) and other[at].has(kind) {
      not all_fit(candidates, budget, other)
    }
  }
}

pub spec fn follows_ranking(
  candidates: [Candidate],
  budget: Budget,
  ranking: [Kind],
  filters: [Filter],
) -> Bool {
  every place in 0..ranking.size {
    every at in 0..candidates.size { is_settled(candidates, budget, ranking, filters, place, at) }
  }
}

pub fn make(candidates: [Candidate], budget: Budget, ranking: [Kind]) -> List<Settings> {
  proved require every candidate in candidates { candidate.estimates.is_monotonic() }
  proved require every candidate in candidates { candidate.estimates.is_whole_pages() }
  claim succeeds
    == (least_budget(candidates, budget) <= budget.bytes
      and candidates.all(candidate => candidate.smallest_dump() <= candidate.ceiling))
  claim if fails shortfall { shortfall.needed == least_budget(candidates, budget) }
  claim if succeeds { result.size == candidates.size }
  claim if succeeds {
    budget.holds_any_crash(result.map(settings => settings.limit))
  }

  claim if succeeds { budget.holds_any_crash(padded_limits(candidates, result)) }
  claim if succeeds {
    every i, settings in result {
      settings.filter.has(:private_anon)
        and settings.limit % candidates[i].estimates.page_size == 0
        and candidates[i].estimates.under(settings.filter)
          <= settings.limit
          <= candidates[i].ceiling
    }
  }

  claim if succeeds { result.all(settings => adds_only(settings.filter, ranking)) }
  claim if succeeds {
    follows_ranking(candidates, budget, ranking, result.map(settings => settings.filter))
  }

  smallest = candidates.map(candidate => candidate.smallest_dump())
  needed = budget.worst_case(smallest)
  if needed > budget.bytes or candidates.any(candidate => candidate.is_capped()) {
    fail Shortfall { needed }
  }

  (filters, sizes) = choose_filters(candidates, budget, ranking)
  limits = budget.limits(sizes)
  chosen = List.filled_by(candidates.size, at => Settings {
    filter: filters[at],
    limit: candidates[at].limit(limits[at]),
  })

  proof budgets.smaller_dumps_fit(budget, limits, chosen.map(settings => settings.limit))
  proof budgets.smaller_dumps_fit(budget, limits, padded_limits(candidates, chosen))
  chosen
}

// Whether `current` will do for this process in place of `planned`, if the others leave it room.
fn Candidate.is_served(self, current: Settings, planned: Settings, budget: Budget) -> Bool {
  current.filter == planned.filter
    and current.limit % u64(@estimates.page_size) == 0
    and @estimates.under(current.filter) <= current.limit <= budget.bytes
}

pub spec fn serves(
  candidates: [Candidate],
  budget: Budget,
  max_limit: u64,
  current: [Settings],
  chosen: [Settings],
) -> Bool {
  current.size == candidates.size
    and chosen.size == candidates.size
    and budget.holds_any_crash(current.map(settings => settings.limit))
    and every at, settings in current {
      settings.filter == chosen[at].filter
        and settings.limit % candidates[at].estimates.page_size == 0
        and candidates[at].estimates.under(settings.filter) <= settings.limit <= budget.bytes
        and settings.limit <= max_limit
    }
}

// Whether the `current` settings keep what the `chosen` ones would, whole and within the budget,
// with no limit above `max_limit`.
pub fn still_serves(
  candidates: [Candidate],
  budget: Budget,
  max_limit: u64,
  current: [Settings],
  chosen: [Settings],
) -> Bool {
  require candidates.size > 0 and current.size == candidates.size and chosen.size == candidates.size
  claim result == serves(candidates, budget, max_limit, current, chosen)

  if current.any(settings => settings.limit > max_limit) { return false }
  for at, candidate in candidates {
    if not candidate.is_served(current[at], chosen[at], budget) { return false }
  }

  limits = current.map(settings => Int(settings.limit))
  proof budgets.most_needed_is_exact(budget, limits)
  budget.worst_case(limits) <= budget.bytes
}

// Offers each ranked kind to each process in turn, and keeps it wherever the dumps still fit.
// Returns each process's filter, and the size of its dump.
fn choose_filters(
  candidates: [Candidate],
  budget: Budget,
  ranking: [Kind],
) -> (List<Filter>, List<Size>) {
  proved require least_budget(candidates, budget) <= budget.bytes
  proved require not candidates.any(candidate => candidate.is_capped())
  proved require every candidate in candidates { candidate.estimates.is_monotonic() }
  claim is_workable(candidates, result.0, result.1)
  claim follows_ranking(candidates, budget, ranking, result.0)
  claim result.0.all(kept => adds_only(kept, ranking))
  claim budget.most_needed(result.1) <= budget.bytes

  var filters = List.filled(candidates.size, essential)
  var sizes = candidates.map(candidate => candidate.smallest_dump())
  for place, kind in ranking {
    invariant is_workable(candidates, filters, sizes)

    for at, candidate in candidates {
      invariant is_settled_until(candidates, budget, ranking, filters, place, at)

      // A kind that the process lacks has no share of the budget. If it were switched on and mapped
      // later, it would push the stack past the size limit.
      if not candidate.estimates.leaves_out(filters[at], kind) { continue }

      richer = filters[at].adding(kind)
      size = candidate.estimates.under(richer)
      if size <= candidate.ceiling and try_resize(edit sizes, at, size, budget) {
        proof adding_settles(candidates, budget, ranking, filters, place, at)
        filters[at] = richer
      } else {
        prove dump_sizes(candidates, filters.with_item_at(at, richer))
          == sizes.with_item_at(at, size)
        proof refusing_settles(candidates, budget, ranking, filters, place, at)
      }
    }
  }

  (filters, sizes)
}

spec fn is_workable(candidates: [Candidate], filters: [Filter], sizes: [Size]) -> Bool {
  filters.size == candidates.size
    and sizes.size == candidates.size
    and every i, candidate in candidates {
      filters[i].has(:private_anon)
        and sizes[i] == candidate.estimates.under(filters[i])
        and sizes[i] <= candidate.ceiling
    }
}

// Changes the size of one dump, unless that would break the budget.
fn try_resize(edit sizes: List<Size>, at: Int, size: Size, budget: Budget) -> Bool {
  require 0 <= at < sizes.size
  proved require budget.most_needed(sizes) <= budget.bytes
  claim budget.most_needed(sizes) <= budget.bytes
  claim result == (budget.most_needed((old sizes).with_item_at(at, size)) <= budget.bytes)
  claim sizes == if result { (old sizes).with_item_at(at, size) } else { old sizes }

  var resized = copy sizes
  resized[at] = size
  if budget.worst_case(resized) > budget.bytes { return false }
  sizes = resized
  true
}
