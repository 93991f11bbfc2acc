// Reads /proc/PID/smaps. See proc_pid_smaps(5).

pub data Device { major: u64, minor: u64 }

// The entries of VmFlags that bear on a dump. The permissions in a region's heading won't do: they
// show `s` for a file that was opened read-only, which the kernel dumps as private.
pub data Flags {
  readable: Bool = false,
  writable: Bool = false,
  may_write: Bool = false,  // mprotect could make it writable
  is_shared: Bool = false,
  may_share: Bool = false,   // MAP_SHARED, even if it was opened read-only
  accounted: Bool = false,   // private, and writable now or earlier
  no_reserve: Bool = false,  // MAP_NORESERVE, which is never accounted
  dont_dump: Bool = false,
  device_io: Bool = false,
  hugetlb: Bool = false,
}

pub type PageSize = Size where it > 0

pub data Region {
  start: u64 = 0,
  size: Size,
  offset: u64 = 0,
  device: Device? = none,  // none if no file backs the region
  name: Text = "",
  page_size: PageSize,
  has_private_pages: Bool = false,  // in memory or in swap
  flags: Flags = Flags {},
}

fn Region.end(self) -> u64 { @start + u64(@size) }

pub data Malformed { line_number: Int }

fn parse_hex(digits: Str) -> u64? { digits.bytes.parse_digits_u64(16) }

fn parse_hex_pair(text: Str, separator: Str) -> (u64, u64)? {
  (first, second) = text.cut_text(separator)
  (try parse_hex(first), try parse_hex(try second))
}

// Finds the line that starts with `label`, and returns the rest of it.
pub fn field(lines: [Str], label: Str) -> Str? {
  for line in lines {
    if line.strip_prefix(label) is some(value) { return value.trim() }
  }

  none
}

// Reads a field such as `Swap:   8 kB`, as bytes.
fn amount(lines: [Str], label: Str) -> Size? {
  value = try field(lines, label)
  digits = try value.strip_suffix(" kB")
  kilobytes = try Size.of(try digits.to_u64())
  Size.of(try Int(kilobytes).checked_mul(1024))
}

fn parse_flags(value: Str) -> Flags {
  var flags = Flags {}
  for word in value.words() {
    match word {
      "rd" => flags.readable = true
      "wr" => flags.writable = true
      "mw" => flags.may_write = true
      "sh" => flags.is_shared = true
      "ms" => flags.may_share = true
      "ac" => flags.accounted = true
      "nr" => flags.no_reserve = true
      "dd" => flags.dont_dump = true
      "io" => flags.device_io = true
      "ht" => flags.hugetlb = true
      else => {}
    }
  }

  flags
}

// `heading` is a line such as `7f00-7f80 r-xp 00002000 fe:00 247278   /usr/bin/head`.
fn parse_region(heading: Str, details: [Str]) -> Region? {
  (addresses, some(from_permissions)) = heading.cut(' ') else return none
  (_, some(from_offset)) = from_permissions.cut(' ') else return none
  (offset, some(from_device)) = from_offset.cut(' ') else return none
  (device, some(from_inode)) = from_device.cut(' ') else return none
  (_, name) = from_inode.cut(' ')

  (start, end) = try parse_hex_pair(addresses, "-")
  if end <= start { return none }

  flags = parse_flags(try field(details, "VmFlags:"))
  anonymous = try amount(details, "Anonymous:")
  swapped = try amount(details, "Swap:")  // For shared memory, these are the shared pages.

  // The inode can't tell whether there's a file, since the first System V segment has inode 0.
  (major, minor) = try parse_hex_pair(device, ":")
  Region {
    start,
    size: try Size.of(end - start),
    offset: try parse_hex(offset),
    device: if major == 0 and minor == 0 { none } else { Device { major, minor } },
    name: (name else "").trim_start(),
    page_size: try PageSize.of(try amount(details, "KernelPageSize:")),
    has_private_pages: anonymous > 0 or (swapped > 0 and not flags.may_share),
    flags,
  }
}

// The regions are in order, and no address is in two of them.
spec fn are_apart(regions: [Region]) -> Bool {
  every higher in 0..regions.size {
    every lower in 0..higher {
      regions[lower].start + regions[lower].size <= regions[higher].start
    }
  }
}

pub fn parse(text: Str) -> List<Region> {
  claim if succeeds { are_apart(result) }

  lines = text.lines()
  var regions = List<Region>(), first = 0
  for at, line in lines {
    // VmFlags is each region's last line.
    if not line.starts_with("VmFlags:") { continue }
    region = parse_region(lines[first], lines[first + 1..at + 1])
      else fail Malformed { line_number: first + 1 }
    regions.push(region)
    first = at + 1
  }

  if first < lines.size { fail Malformed { line_number: first + 1 } }
  without_overlaps(regions)
}

// The kernel hands out a map in pieces, each from the address where the last one ended. So it shows
// a region again if that has grown past the address meanwhile. The later entry is the one to keep.
fn without_overlaps(take shown: List<Region>) -> List<Region> {
  claim are_apart(result)

  shown.sort_by(region => region.end())
  var kept = List<Region>(), lowest = u64.max_value()
  while shown.pop() is some(region) {
    invariant every each in kept { each.start >= lowest }

    if region.start >= lowest { continue }
    size = Size(min(region.end(), lowest) - region.start)
    lowest = region.start
    kept.push(Region { ..region, size })
  }

  kept.reverse()
  kept
}
