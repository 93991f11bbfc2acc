import ./kernel { Mapping, Pages }
import ./smaps { Flags }

// Small numbers, so that ties and exact fits are common.
type Amount = Int where 0 <= it <= 9
type SmallPage = Int where 1 <= it <= 4

data Worker {
  heap: Amount,
  cache: Amount = 0,
  deleted_file: Amount = 0,
  code: Amount = 0,
  headers: Amount = 0,
  named_file: Amount = 0,
  private_huge: Amount = 0,
  shared_huge: Amount = 0,
  private_dax: Amount = 0,
  shared_dax: Amount = 0,
  ceiling: u8? = none,
  page_size: SmallPage = 1,
}

// The headers are a part of the code.
fn Worker.dump(self, kept: Filter) -> Int {
  simple = [
    (Kind.shared_anon, @cache),
    (Kind.shared_file, @named_file),
    (Kind.private_huge, @private_huge),
    (Kind.shared_huge, @shared_huge),
    (Kind.private_dax, @private_dax),
    (Kind.shared_dax, @shared_dax),
  ].sum(((kind, amount)) => if kept.has(kind) { Int(amount) } else { 0 })
  deleted_file = if kept.has(:shared_anon) or kept.has(:shared_file) { @deleted_file } else { 0 }
  code = if kept.has(:private_file) {
    @code + @headers
  } else if kept.has(:elf_headers) {
    @headers
  } else {
    0
  }

  (@heap + simple + deleted_file + code).round_up(@page_size)
}

fn Worker.has(self, kind: Kind) -> Bool {
  match kind {
    :shared_anon => @cache + @deleted_file > 0
    :shared_file => @named_file + @deleted_file > 0
    :private_file => @code + @headers > 0
    :elf_headers => @headers > 0
    :private_huge => @private_huge > 0
    :shared_huge => @shared_huge > 0
    :private_dax => @private_dax > 0
    :shared_dax => @shared_dax > 0
    :private_anon => true
  }
}

fn candidates_of(workers: [Worker]) -> List<Candidate> {
  workers.map(worker => Candidate {
    estimates: Estimates {
      by_filter: Frozen.of(List.filled_by(512, bits => Size(worker.dump(Filter {
        bits: u16(bits),
      })))),
      kinds: Filter.of_kinds(Kind.all.filter(kind => worker.has(kind))),
      reserved: 0,
      page_size: worker.page_size,
    },
    ceiling: worker.ceiling.map(ceiling => u64(ceiling)) else process.unlimited,
  })
}

fn plan_for(
  workers: [Worker],
  bytes: Int,
  crashes: Int,
  ranking: [Kind],
  servers: Size = 0,
) -> List<Settings> {
  make(candidates_of(workers), Budget { bytes, crashes, servers }, ranking)
}

fn set(bits: u16, limit: u64) -> Settings { Settings { filter: Filter { bits }, limit } }

test "a kind that's too large is skipped, and the next is tried" {
  worker = Worker { heap: 2, cache: 9, code: 3 }
  expect plan_for([worker], 10, 1, [:shared_anon, :private_file]) == [set(0x5, 10)]
  expect plan_for([worker], 11, 1, [:shared_anon, :private_file]) == [set(0x3, 11)]
  expect plan_for([worker], 11, 1, [:private_file, :shared_anon]) == [set(0x5, 11)]
}

test "a cache that fits only once goes to the first worker" {
  worker = Worker { heap: 2, cache: 9 }
  expect plan_for([worker, worker, worker], 15, 2, [:shared_anon])
    == [set(0x3, 12), set(0x1, 3), set(0x1, 3)]
}

test "a server gets a kind only if it fits for all of its unborn workers too" {
  family = List.filled(3, Worker { heap: 2, cache: 9 })
  expect plan_for(family, 21, 2, [:shared_anon], servers: 1)
    == [set(0x1, 6), set(0x3, 15), set(0x1, 6)]
  expect plan_for(family, 22, 2, [:shared_anon], servers: 1) == List.filled(3, set(0x3, 11))
  expect plan_for(family, 9, 5, [], servers: 1) fails Shortfall { needed: 10 }
}

test "a kind that a process doesn't have stays off" {
  expect plan_for([Worker { heap: 2 }], 10, 1, [:shared_anon]) == [set(0x1, 10)]
}

test "a deleted file gets each shared kind that's ranked, and counts once" {
  worker = Worker { heap: 2, deleted_file: 7 }
  both: List<Kind> = each([:shared_file, :shared_anon], [:shared_anon, :shared_file])
  expect plan_for([worker], 9, 1, both) == [set(0xb, 9)]
  expect plan_for([worker], 8, 1, both) == [set(0x1, 8)]
  expect plan_for([worker], 9, 1, [:shared_file]) == [set(0x9, 9)]
  expect plan_for([worker], 9, 1, [:shared_anon]) == [set(0x3, 9)]
  expect plan_for([Worker { ..worker, cache: 1 }], 9, 1, both) == [set(0x9, 9)]
}

test "heaps that are one byte over are a shortfall" {
  workers = [Worker { heap: 2 }, Worker { heap: 5 }, Worker { heap: 4 }]
  expect plan_for(workers, 8, 2, []) fails Shortfall { needed: 9 }
  expect plan_for(workers, 9, 2, []) == [set(0x1, 4), set(0x1, 5), set(0x1, 4)]
}

test "a limit is whole pages" {
  worker = Worker { heap: 4, page_size: 4 }
  expect plan_for([worker, worker], 23, 2, []) == [set(0x1, 8), set(0x1, 8)]
  expect plan_for([worker, worker], 24, 2, []) == [set(0x1, 12), set(0x1, 12)]
  expect plan_for([Worker { ..worker, ceiling: 9 }], 11, 1, []) == [set(0x1, 8)]
  expect plan_for([Worker { ..worker, ceiling: 9 }], 12, 1, []) == [set(0x1, 8)]
  expect plan_for([Worker { ..worker, heap: 5 }], 7, 1, []) fails Shortfall { needed: 8 }
}

test "settings serve with the planned filters, and any whole pages that hold the dumps and fit" {
  (server, worker, is_enough) = each(
    (set(0x3, 10), set(0x3, 10), true),
    (set(0x3, 6), set(0x3, 14), true),
    (set(0x3, 6), set(0x3, 6), true),
    (set(0x3, 14), set(0x3, 6), false),  // An unborn worker could take 14 too.
    (set(0x3, 8), set(0x3, 14), false),
    (set(0x3, 10), set(0x3, 4), false),
    (set(0x3, 10), set(0x3, 9), false),
    (set(0x3, 10), set(0x3, process.unlimited - 1), false),
    (set(0x3, 10), set(0x1, 10), false),
    (set(0x7, 10), set(0x3, 10), false),
  )
  candidates = candidates_of(List.filled(2, Worker { heap: 2, cache: 4, page_size: 2 }))
  budget = Budget { bytes: 20, crashes: 2, servers: 1 }
  chosen = make(candidates, budget, [:shared_anon])
  expect still_serves(candidates, budget, process.unlimited, [server, worker], chosen) == is_enough
}

// Tries every group of workers that could crash.
fn fits(workers: [Worker], filters: [Filter], bytes: Int, crashes: Int) -> Bool {
  for group in 0..1 << workers.size {
    var crashed = 0, used = 0
    for at, worker in workers {
      dump = worker.dump(filters[at])
      if worker.ceiling is some(ceiling) and dump > ceiling { return false }
      if (group >> at) % 2 == 1 {
        crashed += 1
        used += dump
      }
    }

    if crashed <= crashes and used > bytes { return false }
  }

  true
}

// Tries every assignment, from the best down. Each bit of `wishes` gives one kind to one worker,
// and outweighs all the bits after it.
fn best_by_search(workers: [Worker], bytes: Int, crashes: Int, ranking: [Kind]) -> List<Filter>? {
  wish_count = ranking.size * workers.size
  for wishes in reverse 0..1 << wish_count {
    var filters = List.filled(workers.size, Filter { bits: 1 })
    for wish in 0..wish_count {
      if (wishes >> (wish_count - 1 - wish)) % 2 == 0 { continue }
      at = wish % workers.size
      kind = ranking[wish / workers.size]
      if kind is :elf_headers and filters[at].has(:private_file) { continue }
      if workers[at].has(kind) { filters[at] = filters[at].adding(kind) }
    }

    if fits(workers, filters, bytes, crashes) { return filters }
  }

  none
}

type Workers = List<Worker> where it.size <= 4
type SmallBudget = Int where 0 <= it <= 60
type FewCrashes = Int where 1 <= it <= 5

table Ranked | kind: Kind {
  cache      | :shared_anon
  files      | :shared_file
  code       | :private_file
  headers    | :elf_headers
}

type Ranking = List<Ranked> where it.size <= 3

fn compare_with_search(workers: [Worker], bytes: Int, crashes: Int, ranking: [Kind]) {
  if best_by_search(workers, bytes, crashes, ranking) is some(best) {
    expect plan_for(workers, bytes, crashes, ranking).map(settings => settings.filter) == best
  } else {
    expect plan_for(workers, bytes, crashes, ranking) fails Shortfall { .. }
  }
}

// These four kinds overlap, so they get a test to themselves.
test "chooses what an exhaustive search does" (
  workers: Workers,
  bytes: SmallBudget,
  crashes: FewCrashes,
  ranked: Ranking,
) {
  compare_with_search(workers, bytes, crashes, ranked.map(each => each.kind))
}

type Few<T> = List<T> where it.size <= 6

// The search doubles with each wish, so more workers get a shorter ranking, and one gets any.
test "chooses what an exhaustive search does, among all nine kinds" (
  workers: Few<Worker>,
  bytes: SmallBudget,
  crashes: FewCrashes,
  ranking: List<Kind>,
) {
  compare_with_search(workers, bytes, crashes, ranking.first_items(12 / max(workers.size, 1)))
}

test "every order of the default kinds, under every budget" {
  workers = [
    Worker { heap: 2, headers: 1, private_huge: 4, cache: 7 },
    Worker { heap: 3, headers: 1, private_huge: 9, cache: 7, ceiling: 13 },
    Worker { heap: 1, headers: 2, private_huge: 2, cache: 7 },
  ]
  var ranking: List<Kind> = [:elf_headers, :private_huge, :shared_anon]
  ranking.swap(0, each(0..3))
  ranking.swap(1, each(1..3))
  crashes = each(1..=3)
  for bytes in 0..=40 { compare_with_search(workers, bytes, crashes, ranking) }
}

test "with room to spare, the real dump has all the memory that was ranked, and no other" (
  mappings: List<Mapping>,
  ranking: List<Kind>,
) {
  estimates = Estimates.of(kernel.snapshot_of(mappings))
  candidate = Candidate { estimates, ceiling: process.unlimited }
  chosen = make([candidate], Budget { bytes: 1 << 50, crashes: 1 }, ranking)[0].filter
  ranked = Filter.of_kinds(ranking).adding(:private_anon)
  for mapping in mappings { expect mapping.outcomes(chosen) == mapping.outcomes(ranked) }
}

table CacheFile | backing: kernel.Backing {
  nameless      | :shmem
  named         | :file
  deleted       | :deleted_file
}

data Server { cache_file: CacheFile, cache_pages: Pages, others: Few<Mapping>, is_capped: Bool }

fn Server.cache(self) -> Mapping {
  Mapping {
    backing: @cache_file.backing,
    pages: @cache_pages,
    flags: Flags { readable: true, writable: true, is_shared: true },
    is_touched: false,
    is_first: true,
  }
}

test "with no byte to spare, every cache is dumped, whichever shared kind comes first" (
  servers: Few<Server>,
  crashes: FewCrashes,
  above: Few<Kind>,
  between: Few<Kind>,
  below: List<Kind>,
  is_file_first: Bool,
) {
  (first, second) = if is_file_first {
    (Kind.shared_file, Kind.shared_anon)
  } else {
    (Kind.shared_anon, Kind.shared_file)
  }

  top = above + [first] + between + [second]
  wanted = Filter.of_kinds(top).adding(:private_anon)
  candidates = servers.map(server => {
    estimates = Estimates.of(kernel.snapshot_of(server.others + [server.cache()]))
    ceiling = if server.is_capped { u64(estimates.under(wanted)) } else { process.unlimited }
    Candidate { estimates, ceiling }
  })

  dumps = candidates.map(candidate => Int(candidate.estimates.under(wanted)))
  bytes = dumps.sorted().reversed().first_items(crashes).sum()
  chosen = make(candidates, Budget { bytes, crashes }, top + below)
  for at, server in servers {
    kept = chosen[at].filter
    expect server.cache().outcomes(kept).all(pages => pages == server.cache_pages)
    for mapping in server.others {
      for facts, pages in mapping.outcomes(wanted) { expect mapping.outcomes(kept)[facts] >= pages }
    }
  }
}
