import ./filter { Kind }
import ./kernel { Mapping, page }
import ./smaps { Device, Flags, Region }

fn estimates_of(mappings: [Mapping], threads: u32 = 1) -> Estimates {
  Estimates.of(kernel.snapshot_of(mappings, threads))
}

fn most_pages(mappings: [Mapping], filter: Filter) -> Int {
  mappings.sum(mapping => mapping.outcomes(filter).max() else panic("no outcomes"))
}

test "matches the kernel's rule, region by region" (mappings: List<Mapping>, filter: Filter) {
  estimates = estimates_of(mappings)
  added_pages = most_pages(mappings, filter) - most_pages(mappings, Filter { bits: 0 })
  expect estimates.under(filter) - estimates.under(Filter { bits: 0 }) == added_pages * page
}

test "keeping more never makes a dump smaller" (
  mappings: List<Mapping>,
  filter: Filter,
  kind: Kind,
) {
  estimates = estimates_of(mappings)
  expect estimates.under(filter.adding(kind)) >= estimates.under(filter)
}

fn left_out(backing: kernel.Backing, flags: Flags, is_touched: Bool, bits: u16) -> List<Kind> {
  estimates = estimates_of([Mapping { backing, pages: 1, flags, is_touched, is_first: true }])
  Kind.all.filter(kind => estimates.leaves_out(Filter { bits }, kind))
}

test "a region that's already counted may still be left out" {
  expect left_out(:deleted_file, Flags { is_shared: true }, false, 0x3) == [:shared_file]

  writable = Flags { readable: true, writable: true }
  expect left_out(:file, writable, is_touched: false, bits: 0x1) == [:private_file, :elf_headers]
  expect left_out(:file, writable, is_touched: false, bits: 0x5) == []
  expect left_out(:file, writable, is_touched: true, bits: 0x1) == []
}

test "even an empty filter has headers and each thread's registers" {
  expect estimates_of([]).under(Filter { bits: 0 }) == 4 * page
  expect estimates_of([], threads: 1000).under(Filter { bits: 0 }) == 3001 * page
}

test "a header counts for no more than its region" {
  device = Device { major: 0, minor: 2 }
  region = Region { size: 100, device, page_size: page, flags: Flags { readable: true } }
  estimates = Estimates.of(Snapshot { ..kernel.snapshot_of([]), regions: [region] })
  expect estimates.under(Filter { bits: 0x10 }) == estimates.under(Filter { bits: 0 }) + 100
}
