// Chooses a filter and a size limit for each process.
import ./budget as budgets { Budget, sum_of_largest, worst_case }
import ./estimate { Estimates }
import ./filter { Filter, Kind, essential }
import ./process { Settings }

// `ceiling` is the largest dump that the process's own limits let it write.
pub data Candidate { estimates: Estimates, ceiling: u64 }

pub fn Candidate.smallest_dump(self) -> Size { @estimates.under(essential) }

pub fn Candidate.is_capped(self) -> Bool { @smallest_dump() > @ceiling }

// Even the smallest dumps are over the budget, or one is capped. `needed` is their worst case.
pub data Shortfall { needed: Int }

pub spec fn least_budget(candidates: [Candidate], budget: Budget) -> Int {
  sum_of_largest(candidates.map(candidate => candidate.smallest_dump()), budget.crashes)
}

pub spec fn adds_only(kept: Filter, ranking: [Kind]) -> Bool {
  every kind: Kind {
    if kept.has(kind) { kind == :private_anon or ranking.has(kind) }
  }
}

pub fn make(candidates: [Candidate], budget: Budget, ranking: [Kind]) -> List<Settings> {
  claim succeeds
    == (least_budget(candidates, budget) <= budget.bytes
      and candidates.all(candidate => candidate.smallest_dump() <= candidate.ceiling))
  claim if succeeds { result.size == candidates.size }
  claim if succeeds {
    budget.holds_any_crash(result.map(settings => settings.limit))
  }

  claim if succeeds {
    every i, settings in result {
      settings.filter.has(:private_anon)
        and candidates[i].estimates.under(settings.filter)
          <= settings.limit
          <= candidates[i].ceiling
    }
  }

  claim if succeeds { result.all(settings => adds_only(settings.filter, ranking)) }

  smallest = candidates.map(candidate => candidate.smallest_dump())
  needed = worst_case(smallest, budget.crashes)
  if needed > budget.bytes or candidates.any(candidate => candidate.is_capped()) {
    fail Shortfall { needed }
  }

  (filters, sizes) = choose_filters(candidates, budget, ranking)
  limits = budget.limits(sizes)
  chosen = List.filled_by(candidates.size, at => Settings {
    filter: filters[at],
    limit: min(u64(limits[at]), candidates[at].ceiling),
  })

  proof budgets.smaller_dumps_fit(budget, limits, chosen.map(settings => settings.limit))
  chosen
}

// Offers each ranked kind to each process in turn, and keeps it wherever the dumps still fit.
// Returns each process's filter, and the size of its dump.
fn choose_filters(
  candidates: [Candidate],
  budget: Budget,
  ranking: [Kind],
) -> (List<Filter>, List<Size>) {
  proved require least_budget(candidates, budget) <= budget.bytes
  proved require not candidates.any(candidate => candidate.is_capped())
  claim is_workable(candidates, result.0, result.1)
  claim result.0.all(kept => adds_only(kept, ranking))
  claim sum_of_largest(result.1, budget.crashes) <= budget.bytes

  var filters = List.filled(candidates.size, essential)
  var sizes = candidates.map(candidate => candidate.smallest_dump())
  for kind in ranking {
    for at, candidate in candidates {
      // A kind that the process lacks has no share of the budget. If it were switched on and mapped
      // later, it would push the stack past the size limit.
      if not candidate.estimates.leaves_out(filters[at], kind) { continue }

      richer = filters[at].adding(kind)
      size = candidate.estimates.under(richer)
      if size <= candidate.ceiling and try_resize(edit sizes, at, size, budget) {
        filters[at] = richer
      }
    }
  }

  (filters, sizes)
}

spec fn is_workable(candidates: [Candidate], filters: [Filter], sizes: [Size]) -> Bool {
  filters.size == candidates.size
    and sizes.size == candidates.size
    and every i, candidate in candidates {
      filters[i].has(:private_anon)
        and sizes[i] == candidate.estimates.under(filters[i])
        and sizes[i] <= candidate.ceiling
    }
}

// Changes the size of one dump, unless that would break the budget.
fn try_resize(edit sizes: List<Size>, at: Int, size: Size, budget: Budget) -> Bool {
  require 0 <= at < sizes.size
  proved require sum_of_largest(sizes, budget.crashes) <= budget.bytes
  claim sum_of_largest(sizes, budget.crashes) <= budget.bytes
  claim sizes == if result { (old sizes).with_item_at(at, size) } else { old sizes }

  var resized = copy sizes
  resized[at] = size
  if worst_case(resized, budget.crashes) > budget.bytes { return false }
  sizes = resized
  true
}
