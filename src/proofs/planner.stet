// Why choose_filters follows the ranking. Each turn offers one kind to one process and settles it,
// and later turns only add kinds, which can't make room for one that was refused.
part of planner

// The most that a list can hold. A lemma that sorts sizes is far quicker to prove if it says so.
pub const longest_list = 1 << 48

// The turns before this one are settled, and the filters have nothing from a later one.
spec fn is_settled_until(
  candidates: [Candidate],
  budget: Budget,
  ranking: [Kind],
  filters: [Filter],
  place: Int,
  at: Int,
) -> Bool {
  filters.size == candidates.size
    and every owner, kept in filters {
      every kind: Kind {
        if kept.has(kind) { comes_first(ranking, place, at, kind, owner) }
      }
    }
    and every higher in 0..ranking.size {
      every owner in 0..candidates.size {
        if higher < place or (higher == place and owner < at) {
          is_settled(candidates, budget, ranking, filters, higher, owner)
        }
      }
    }
}

proof fn adding_settles(
  candidates: [Candidate],
  budget: Budget,
  ranking: [Kind],
  filters: [Filter],
  place: Int,
  at: Int,
) {
  require 0 <= place < ranking.size and 0 <= at < candidates.size
  require is_settled_until(candidates, budget, ranking, filters, place, at)

  spec richer = filters.with_item_at(at, filters[at].adding(ranking[place]))
  claim is_settled_until(candidates, budget, ranking, richer, place, at + 1)

  prove every higher in 0..ranking.size {
    every owner in 0..candidates.size {
      if is_settled(candidates, budget, ranking, filters, higher, owner) {
        is_settled(candidates, budget, ranking, richer, higher, owner)
      }
    }
  }
}

proof fn refusing_settles(
  candidates: [Candidate],
  budget: Budget,
  ranking: [Kind],
  filters: [Filter],
  place: Int,
  at: Int,
) {
  require 0 <= place < ranking.size and 0 <= at < candidates.size <= longest_list
  require every candidate in candidates { candidate.estimates.is_monotonic() }
  require is_settled_until(candidates, budget, ranking, filters, place, at)

  spec richer = filters.with_item_at(at, filters[at].adding(ranking[place]))

  require not all_fit(candidates, budget, richer)

  claim is_settled_until(candidates, budget, ranking, filters, place, at + 1)

  prove every other: [Filter] {
    if keeps_what_comes_first(other, filters, ranking, place, at)
        and other[at].has(ranking[place]) {
      not all_fit(candidates, budget, other)
    }
  } by {
    fewer_kinds_fit(candidates, budget, richer, other)
  }

  // Any filters that would unsettle this turn have all that the refused ones had.
  prove is_settled(candidates, budget, ranking, filters, place, at)
}

proof fn fewer_kinds_fit(candidates: [Candidate], budget: Budget, fewer: [Filter], more: [Filter]) {
  require fewer.size == candidates.size and more.size == candidates.size <= longest_list
  require every candidate in candidates { candidate.estimates.is_monotonic() }
  require every owner, kept in fewer { more[owner].has_all(kept) }
  claim if all_fit(candidates, budget, more) { all_fit(candidates, budget, fewer) }

  budgets.larger_dumps_need_more(
    budget,
    dump_sizes(candidates, fewer),
    dump_sizes(candidates, more),
  )
}
