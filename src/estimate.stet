// Predicts the size of a process's core file under each filter.
import ./classes { Class }
import ./filter { Filter, Kind, filter_count }
import ./process { Snapshot }

pub data Estimates {
  by_filter: List<Size>,
  kinds: Filter,   // the kinds that the process has memory of
  reserved: Size,  // address space that no estimate counts, but that a dump may have as holes
} where by_filter.size == filter_count

pub fn Estimates.under(self, filter: Filter) -> Size { @by_filter[filter.bits] }

pub fn Estimates.largest(self) -> Size { @by_filter[filter_count - 1] }

// Whether adding `kind` could put more in the dump. Comparing two estimates won't tell, since they
// count a region as soon as it might be dumped.
pub fn Estimates.leaves_out(self, kept: Filter, kind: Kind) -> Bool {
  is_kept = kept.has(kind) or (kind is :elf_headers and kept.has(:private_file))
  @kinds.has(kind) and not is_kept
}

pub fn Estimates.grow(edit self, bytes: Size) {
  @by_filter = @by_filter.map(size => Size(size + bytes))
}

// The ELF header, and the notes on the process, its signal and its auxiliary vector.
const bytes_per_process = 2048

// A thread's registers. The most on x86-64 is just under this, on a processor with AMX.
const bytes_per_thread = 12 << 10

const program_header_bytes = 56
const file_note_bytes = 25  // two addresses, an offset and the zero that ends the name

// The headers and notes that come before the memory, which starts on a page boundary.
fn preamble_bytes(snapshot: Snapshot, page_size: Int) -> Int {
  file_notes = snapshot.regions.sum(region => if region.device is none {
    0
  } else {
    file_note_bytes + region.name.size
  })

  registers = Int(snapshot.threads) * bytes_per_thread
  program_headers = snapshot.regions.size * program_header_bytes
  (bytes_per_process + registers + program_headers + file_notes).round_up(page_size)
}

data Total { bytes: Int = 0, header_bytes: Int = 0 }

pub fn Estimates.of(snapshot: Snapshot) -> Estimates {
  page_size =
    snapshot.regions.map(region => region.page_size).min() else panic("a snapshot has a region")

  // Adding up each class first saves a pass over the regions for each filter.
  var totals = Map<Class, Total>(), kinds = Filter { bits: 0 }
  for region in snapshot.regions {
    class = classes.classify(region, snapshot.dax_devices)
    edit total = totals.get_or_insert(class, Total {})
    total.bytes += region.size
    if classes.has_header(region, class) { total.header_bytes += page_size }
    for kind in Kind.all {
      if classes.is_memory_of(region, class, kind) { kinds = kinds.adding(kind) }
    }
  }

  preamble = preamble_bytes(snapshot, page_size)
  Estimates {
    by_filter: List.filled_by(
      filter_count,
      bits => Size(preamble + memory_bytes(totals, Filter { bits: u16(bits) })),
    ),
    kinds,
    reserved: Size(totals.get(:reserved)?.bytes else 0),
  }
}

fn memory_bytes(totals: Map<Class, Total>, filter: Filter) -> Int {
  var bytes = 0
  for class, total in totals {
    if class.is_dumped(filter) {
      bytes += total.bytes
    } else if filter.has(:elf_headers) {
      bytes += total.header_bytes
    }
  }

  bytes
}
