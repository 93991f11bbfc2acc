import ./filter { Kind }
import ./smaps { Device, Flags, Region }

const page = 4096

table Backing | name_in_map: Str      | minor: u64? {
  anonymous   | ""                    | none
  vdso        | "[vdso]"              | none
  shmem       | "/dev/zero (deleted)" | 1
  file        | "/db/table"           | 2
  dax         | "/pmem/pool"          | 3
}

type Pages = u16 where it > 0
data Mapping { backing: Backing, pages: Pages, flags: Flags, is_touched: Bool, is_first: Bool }

fn estimates_of(mappings: [Mapping], threads: u32 = 1) -> Estimates {
  var regions = mappings.map(mapping => Region {
    size: Int(mapping.pages) * page,
    offset: if mapping.is_first { 0 } else { page },
    device: mapping.backing.minor.map(minor => Device { major: 0, minor }),
    name: mapping.backing.name_in_map,
    page_size: page,
    has_private_pages: mapping.is_touched,
    flags: mapping.flags,
  })

  regions.push(Region { size: 1 << 40, page_size: page })  // No dump holds this reservation.
  Estimates.of(Snapshot {
    pid: 2,
    start_time: 0,
    name: "db",
    threads,
    regions,
    dax_devices: [Device { major: 0, minor: 3 }],
  })
}

// The kernel's decision for one region, by the bit numbers in core(5).
fn pages_dumped(mapping: Mapping, bits: u16) -> Int {
  flags = mapping.flags
  whole = Int(mapping.pages)
  on = List.filled_by(9, bit => (Int(bits) >> bit) % 2)
  if mapping.backing is :vdso { return whole }
  if flags.dont_dump { return 0 }
  if mapping.backing is :dax {
    return whole * on[if flags.is_shared { 8 } else { 7 }]
  }

  if flags.hugetlb {
    return whole * on[if flags.is_shared { 6 } else { 5 }]
  }

  if flags.device_io { return 0 }
  if flags.is_shared {
    return whole * on[if mapping.backing is :shmem { 1 } else { 3 }]
  }

  if (mapping.is_touched or flags.writable or flags.accounted) and on[0] == 1 { return whole }
  if mapping.backing is :anonymous { return 0 }
  if on[2] == 1 { return whole }
  if mapping.is_first and flags.readable { on[4] } else { 0 }
}

test "matches the kernel's rule, region by region" (mappings: List<Mapping>, filter: Filter) {
  estimates = estimates_of(mappings)
  added_pages =
    mappings.sum(mapping => pages_dumped(mapping, filter.bits) - pages_dumped(mapping, 0))
  expect estimates.under(filter) - estimates.under(Filter { bits: 0 }) == added_pages * page
}

test "keeping more never makes a dump smaller" (
  mappings: List<Mapping>,
  filter: Filter,
  kind: Kind,
) {
  estimates = estimates_of(mappings)
  expect estimates.under(filter.adding(kind)) >= estimates.under(filter)
}

test "even an empty filter has headers and each thread's registers" {
  expect estimates_of([]).under(Filter { bits: 0 }) == 4 * page
  expect estimates_of([], threads: 1000).under(Filter { bits: 0 }) == 3001 * page
}
