// What the kernel really dumps, including where that depends on facts that /proc doesn't show.
import ./filter { Filter }
import ./process { Snapshot }
import ./smaps { Device, Flags, Region }

pub const page = 4096

pub table Backing | name_in_map: Str           | minor: u64? {
  anonymous       | ""                         | none
  vdso            | "[vdso]"                   | none
  shmem           | "/dev/zero (deleted)"      | 1
  file            | "/db/table"                | 2
  deleted_file    | "/dev/shm/cache (deleted)" | 2
  dax             | "/pmem/pool"               | 3
}

pub type Pages = u16 where it > 0

pub data Mapping { backing: Backing, pages: Pages, flags: Flags, is_touched: Bool, is_first: Bool }

pub fn snapshot_of(mappings: [Mapping], threads: u32 = 1) -> Snapshot {
  var regions = mappings.map(mapping => Region {
    size: Int(mapping.pages) * page,
    offset: if mapping.is_first { 0 } else { page },
    device: mapping.backing.minor.map(minor => Device { major: 0, minor }),
    name: mapping.backing.name_in_map,
    page_size: page,
    has_private_pages: mapping.is_touched,
    flags: mapping.flags,
  })

  regions.push(Region { size: 1 << 40, page_size: page })  // No dump holds this reservation.
  Snapshot {
    pid: 2,
    start_time: 0,
    name: "db",
    threads,
    regions,
    dax_devices: [Device { major: 0, minor: 3 }],
  }
}

// `discarded_writes` means that the process wrote there if it ever could, and dropped the pages.
data Unseen { has_second_name: Bool, is_elf: Bool, discarded_writes: Bool }

// The pages of the region that a dump has, for each way that the unseen facts could be.
pub fn Mapping.outcomes(self, filter: Filter) -> List<Int> {
  List.filled_by(8, facts => @pages_dumped(filter.bits, Unseen {
    has_second_name: (facts & 1) != 0,
    is_elf: (facts & 2) != 0,
    discarded_writes: (facts & 4) != 0,
  }))
}

// The kernel's decision for one region, by the bit numbers in core(5).
fn Mapping.pages_dumped(self, bits: u16, unseen: Unseen) -> Int {
  whole = Int(@pages)
  on = List.filled_by(9, bit => (Int(bits) >> bit) % 2)
  if @backing is :vdso { return whole }
  if @flags.dont_dump { return 0 }
  if @backing is :dax {
    return whole * on[if @flags.is_shared { 8 } else { 7 }]
  }

  if @flags.hugetlb {
    return whole * on[if @flags.is_shared { 6 } else { 5 }]
  }

  if @flags.device_io { return 0 }
  if @flags.is_shared {
    is_nameless = @backing is :shmem or (@backing is :deleted_file and not unseen.has_second_name)
    return whole * on[if is_nameless { 1 } else { 3 }]
  }

  // With MAP_NORESERVE, anonymous memory may once have been writable too, but it adds only holes.
  is_untracked = @flags.no_reserve and @flags.may_write and @backing is not :anonymous
  was_writable = @flags.writable or @flags.accounted or is_untracked
  if (@is_touched or (was_writable and unseen.discarded_writes)) and on[0] == 1 { return whole }
  if @backing is :anonymous { return 0 }
  if on[2] == 1 { return whole }
  if @is_first and @flags.readable and unseen.is_elf { on[4] } else { 0 }
}
