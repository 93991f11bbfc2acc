// Predicts the size of a process's core file under each filter.
import ./classes { Class }
import ./filter { Filter, Kind, filter_count }
import ./process { Snapshot }
import ./smaps { PageSize, Region }

pub data Estimates {
  by_filter: Frozen<List<Size>>,  // frozen so that each step of a plan can share it
  kinds: Filter,  // the kinds that the process has memory of
  reserved: Size,  // address space that no estimate counts, but that a dump may have as holes
  page_size: PageSize,
} where by_filter.size == filter_count

pub fn Estimates.under(self, filter: Filter) -> Size { @by_filter[filter.bits] }

pub fn Estimates.largest(self) -> Size { @by_filter[filter_count - 1] }

// How long the dump could be, if all the reserved space were in it as holes.
pub fn Estimates.longest_dump(self, kept: Filter) -> Int { Int(@under(kept)) + @reserved }

// Rounds a limit down.
pub fn Estimates.in_whole_pages(self, limit: u64) -> u64 {
  if limit == process.unlimited { limit } else { limit - limit % u64(@page_size) }
}

// Keeping more kinds never makes a dump smaller.
pub spec fn Estimates.is_monotonic(self) -> Bool {
  every less: Filter {
    every more: Filter {
      if more.has_all(less) { @under(less) <= @under(more) }
    }
  }
}

// Whether adding `kind` could put more in the dump. Comparing two estimates won't tell, since they
// count a region as soon as it might be dumped.
pub fn Estimates.leaves_out(self, kept: Filter, kind: Kind) -> Bool {
  is_kept = kept.has(kind) or (kind is :elf_headers and kept.has(:private_file))
  @kinds.has(kind) and not is_kept
}

pub spec fn Estimates.is_whole_pages(self) -> Bool {
  every filter: Filter { @under(filter) % @page_size == 0 }
}

// Whether these are the `measured` estimates, each with `headroom` and the rest of its last page.
pub spec fn Estimates.is_grown_from(self, measured: Estimates, headroom: Size) -> Bool {
  @kinds == measured.kinds
    and @reserved == measured.reserved
    and @page_size == measured.page_size
    and @is_whole_pages()
    and every filter: Filter {
      0 <= @under(filter) - (measured.under(filter) + headroom) < @page_size
    }
}

// A process maps whole pages, so rounding the sum up is the same as rounding `bytes` up.
pub fn Estimates.with_headroom(self, bytes: Size) -> Estimates {
  claim result.is_grown_from(self, bytes)
  claim if @is_monotonic() { result.is_monotonic() }

  grown = @by_filter.map(size => Size((size + bytes).round_up(@page_size)))
  Estimates { ..self, by_filter: Frozen.of(grown) }
}

// The ELF header, and the notes on the process, its signal and its auxiliary vector.
const bytes_per_process = 2048

// A thread's registers. The most on x86-64 is just under this, on a processor with AMX.
const bytes_per_thread = 12 << 10

const program_header_bytes = 56
const file_note_bytes = 25  // two addresses, an offset and the zero that ends the name

// The headers and notes that come before the memory, which starts on a page boundary.
pub fn preamble_bytes(snapshot: Snapshot, page_size: Int) -> Int {
  file_notes = snapshot.regions.sum(region => if region.device is none {
    0
  } else {
    file_note_bytes + region.name.size
  })

  registers = Int(snapshot.threads) * bytes_per_thread
  program_headers = snapshot.regions.size * program_header_bytes
  (bytes_per_process + registers + program_headers + file_notes).round_up(page_size)
}

data Total { bytes: Int = 0, header_bytes: Int = 0 }

pub spec fn smallest_page(snapshot: Snapshot) -> Int {
  snapshot.regions.map(region => region.page_size).min() else 0
}

// What one region adds to the estimate under a filter.
pub spec fn counted_bytes(snapshot: Snapshot, region: Region, filter: Filter) -> Int {
  class = classes.classify(region, snapshot.dax_devices)
  if class.is_dumped(filter) { return region.size }
  if filter.has(:elf_headers) and classes.has_header(region, class) {
    min(smallest_page(snapshot), region.size)
  } else {
    0
  }
}

pub spec fn reserved_bytes(snapshot: Snapshot, region: Region) -> Int {
  if classes.classify(region, snapshot.dax_devices) is :reserved { region.size } else { 0 }
}

pub spec fn may_hold(snapshot: Snapshot, region: Region, kind: Kind) -> Bool {
  classes.is_memory_of(region, classes.classify(region, snapshot.dax_devices), kind)
}

pub fn Estimates.of(snapshot: Snapshot) -> Estimates {
  // Every region counts once, in each estimate that it belongs in or in the reserved total.
  claim every filter: Filter {
    result.under(filter)
      == preamble_bytes(snapshot, smallest_page(snapshot))
        + snapshot.regions.sum(region => counted_bytes(snapshot, region, filter))
  }

  claim result.reserved == snapshot.regions.sum(region => reserved_bytes(snapshot, region))
  claim every kind: Kind {
    result.kinds.has(kind) == any region in snapshot.regions { may_hold(snapshot, region, kind) }
  }

  claim result.page_size == smallest_page(snapshot)
  claim result.is_monotonic()

  page_size =
    snapshot.regions.map(region => region.page_size).min() else panic("a snapshot has a region")

  // Adding up each class first saves a pass over the regions for each filter.
  var totals = Map<Class, Total>(), kinds = Filter { bits: 0 }
  for at, region in snapshot.regions {
    invariant every filter: Filter {
      bytes_in_all(totals, filter)
        == snapshot.regions[..at].sum(each => counted_bytes(snapshot, each, filter))
    }

    invariant (totals.get(:reserved)?.bytes else 0)
      == snapshot.regions[..at].sum(each => reserved_bytes(snapshot, each))
    invariant every kind: Kind {
      kinds.has(kind) == any each in snapshot.regions[..at] { may_hold(snapshot, each, kind) }
    }

    class = classes.classify(region, snapshot.dax_devices)
    edit total = totals.get_or_insert(class, Total {})
    total.bytes += region.size
    if classes.has_header(region, class) { total.header_bytes += min(page_size, region.size) }
    for kind in Kind.all {
      if classes.is_memory_of(region, class, kind) { kinds = kinds.adding(kind) }
    }
  }

  prove every less: Filter {
    every more: Filter {
      if more.has_all(less) { bytes_in_all(totals, less) <= bytes_in_all(totals, more) }
    }
  } by {
    more_kinds_count_more(snapshot, less, more)
  }

  preamble = preamble_bytes(snapshot, page_size)
  by_filter = List.filled_by(
    filter_count,
    bits => Size(preamble + memory_bytes(totals, Filter { bits: u16(bits) })),
  )

  Estimates {
    by_filter: Frozen.of(by_filter),
    kinds,
    reserved: Size(totals.get(:reserved)?.bytes else 0),
    page_size,
  }
}

spec fn bytes_in_class(class: Class, total: Total, filter: Filter) -> Int {
  if class.is_dumped(filter) {
    total.bytes
  } else if filter.has(:elf_headers) {
    total.header_bytes
  } else {
    0
  }
}

spec fn bytes_in_all(totals: Map<Class, Total>, filter: Filter) -> Int {
  totals.entry_list().sum(entry => bytes_in_class(entry.key, entry.value, filter))
}

fn memory_bytes(totals: Map<Class, Total>, filter: Filter) -> Int {
  claim result == bytes_in_all(totals, filter)

  var bytes = 0
  for class, total in totals {
    if class.is_dumped(filter) {
      bytes += total.bytes
    } else if filter.has(:elf_headers) {
      bytes += total.header_bytes
    }
  }

  bytes
}

proof fn more_kinds_count_more(snapshot: Snapshot, less: Filter, more: Filter) {
  require more.has_all(less)
  claim snapshot.regions.sum(region => counted_bytes(snapshot, region, less))
    <= snapshot.regions.sum(region => counted_bytes(snapshot, region, more))
}
