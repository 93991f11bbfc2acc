// Says which filters put a region in a dump. This follows vma_dump_size in the kernel's
// fs/coredump.c. Where /proc hides something that the kernel goes by, it assumes the dump that
// takes more disk.
import ./filter { Filter, Kind }
import ./smaps { Device, Flags, Region }

pub table Class | label: Str {
  kernel        | "kernel"
  excluded      | "excluded"
  reserved      | "reserved"
  private_anon  | "private-anon"
  written_file  | "written-file"
  private_file  | "private-file"
  shared_anon   | "shared-anon"
  shared_file   | "shared-file"
  unlinked_file | "unlinked-file"
  private_huge  | "private-huge"
  shared_huge   | "shared-huge"
  private_dax   | "private-dax"
  shared_dax    | "shared-dax"
}

pub fn Class.is_dumped(self, filter: Filter) -> Bool {
  match self {
    :kernel => true
    :excluded | :reserved => false
    :private_anon => filter.has(:private_anon)
    :written_file => filter.has(:private_anon) or filter.has(:private_file)
    :private_file => filter.has(:private_file)
    :shared_anon => filter.has(:shared_anon)
    :shared_file => filter.has(:shared_file)
    // The kernel calls it anonymous unless the file has another name, which smaps doesn't show.
    :unlinked_file => filter.has(:shared_anon) or filter.has(:shared_file)
    :private_huge => filter.has(:private_huge)
    :shared_huge => filter.has(:shared_huge)
    :private_dax => filter.has(:private_dax)
    :shared_dax => filter.has(:shared_dax)
  }
}

// The tests are in the kernel's order. For example, [vvar] is dumped though it's marked not to be.
pub fn classify(region: Region, dax_devices: [Device]) -> Class {
  flags = region.flags
  if is_kernel_mapping(region) { return :kernel }
  if flags.dont_dump { return :excluded }
  if is_dax(region, dax_devices) {
    return if flags.is_shared { :shared_dax } else { :private_dax }
  }

  if flags.hugetlb {
    return if flags.is_shared { :shared_huge } else { :private_huge }
  }

  if flags.device_io { return :excluded }
  if flags.is_shared { return classify_shared(region.name) }

  if region.device is none {
    if may_be_written(region) { :private_anon } else { :reserved }
  } else {
    // MAP_NORESERVE leaves no sign that a region was writable. Reserved space would then add only
    // holes, but a file's contents would take disk, and could push the stack past the size limit.
    may_hide_writes = flags.no_reserve and flags.may_write
    if may_be_written(region) or may_hide_writes { :written_file } else { :private_file }
  }
}

// Whatever a region is called, a process's own writes to ordinary memory count toward every dump
// that a plan can choose, unless the process itself opted out.
pub proof fn private_writes_are_counted(region: Region, devices: [Device], filter: Filter) {
  require filter.has(:private_anon)
  require (region.has_private_pages or region.flags.writable) and not region.flags.is_shared
  require not (region.flags.hugetlb or region.flags.device_io or is_dax(region, devices))
  claim region.flags.dont_dump or classify(region, devices).is_dumped(filter)
}

// Whether elf-headers would keep the region's first page. We don't read the file to see if it's
// ELF.
pub fn has_header(region: Region, class: Class) -> Bool {
  (class is :private_file | :written_file) and region.offset == 0 and region.flags.readable
}

// Whether `kind` may be what puts the region, or its first page, in a dump. A region is memory of
// several kinds if /proc doesn't show which of them the kernel will go by.
pub fn is_memory_of(region: Region, class: Class, kind: Kind) -> Bool {
  if class is :kernel { return false }
  if class is :written_file and region.has_private_pages { return kind is :private_anon }
  class.is_dumped(Filter { bits: kind.bit }) or (kind is :elf_headers and has_header(region, class))
}

// Shared memory that was opened read-only. The kernel dumps it as private memory, of `class`,
// though a user would rank it as `meant`.
pub data ReadOnlyShare { size: Size, class: Class, meant: Class }

pub fn read_only_share(region: Region, dax_devices: [Device]) -> ReadOnlyShare? {
  if region.flags.is_shared or not region.flags.may_share { return none }
  as_shared = Region { ..region, flags: Flags { ..region.flags, is_shared: true } }
  ReadOnlyShare {
    size: region.size,
    class: classify(region, dax_devices),
    meant: classify(as_shared, dax_devices),
  }
}

// One write puts all of a private region in the dump, even if that page is later discarded.
fn may_be_written(region: Region) -> Bool {
  region.has_private_pages or region.flags.writable or region.flags.accounted
}

pub fn is_kernel_mapping(region: Region) -> Bool {
  is_programs_own = ["[heap]", "[stack", "[anon:"].any(prefix => region.name.starts_with(prefix))
  region.device is none and region.name.starts_with("[") and not is_programs_own
}

fn classify_shared(name: Str) -> Class {
  if name.starts_with("[anon_shmem:") { return :shared_anon }
  path = name.strip_suffix(" (deleted)") else return :shared_file
  never_had_a_name = path == "/dev/zero" or path.starts_with("/SYSV") or path.starts_with("/memfd:")
  if never_had_a_name { :shared_anon } else { :unlinked_file }
}

pub fn is_dax(region: Region, dax_devices: [Device]) -> Bool {
  device = region.device else return false
  dax_devices.has(device) or region.name.starts_with("/dev/dax")
}

// Finds the file systems in /proc/PID/mountinfo that map every file directly to persistent memory.
pub fn dax_devices(mountinfo: Str) -> List<Device> {
  mountinfo.lines().filter_map(line => dax_device(line))
}

fn dax_device(mount: Str) -> Device? {
  options = try mount.words().last()
  if not options.split(',').any(option => option is "dax" | "dax=always") { return none }
  numbers = try mount.words().get(2)
  (major, some(minor)) = numbers.cut(':') else return none
  Device { major: try major.to_u64(), minor: try minor.to_u64() }
}
