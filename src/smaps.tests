const sample = """
  7f0000000000-7f0000003000 rw-p 001d3000 fe:1a 326269      /opt/my db/lib: one.so (deleted)
  Size:                 12 kB
  KernelPageSize:        4 kB
  Anonymous:             0 kB
  SwapPss:               0 kB
  Swap:                  4 kB
  THPeligible:           0
  VmFlags: rd wr mr mw me ac
  7f0000200000-7f0000400000 rw-s 00000000 00:10 0           /SYSV0052e2c1 (deleted)
  KernelPageSize:     2048 kB
  Anonymous:             0 kB
  Swap:                  0 kB
  VmFlags: sh ht dd io
  ffffffffff600000-ffffffffff601000 --xp 00000000 00:00 0
  KernelPageSize:        4 kB
  Anonymous:             4 kB
  Swap:                  0 kB
  VmFlags:
  """

test "reads names, devices, flags and addresses in the kernel's half" {
  expect parse(sample) == [
    Region {
      start: 0x7f00_0000_0000,
      size: 0x3000,
      offset: 0x1d3000,
      device: Device { major: 254, minor: 26 },
      name: "/opt/my db/lib: one.so (deleted)",
      page_size: 4096,
      has_private_pages: true,
      flags: Flags { readable: true, writable: true, may_write: true, accounted: true },
    },
    Region {
      start: 0x7f00_0020_0000,
      size: 2 << 20,
      device: Device { major: 0, minor: 16 },
      name: "/SYSV0052e2c1 (deleted)",
      page_size: 2 << 20,
      flags: Flags { is_shared: true, hugetlb: true, dont_dump: true, device_io: true },
    },
    Region { start: 0xffff_ffff_ff60_0000, size: 4096, page_size: 4096, has_private_pages: true },
  ]
}

expect parse("") == []

test "a region that can't be read is never skipped" {
  expect parse(sample.replace("Anonymous:             4 kB\n", "")) fails Malformed {
    line_number: 14,
  }

  expect parse(sample.trim_suffix("VmFlags:")) fails Malformed { line_number: 14 }
  expect parse(sample.replace("-7f0000400000", "-7f0000100000")) fails Malformed { line_number: 9 }
  expect parse(sample.replace("2048 kB", "0 kB")) fails Malformed { line_number: 9 }
}

test "damaged input doesn't panic" (position: u16, new_byte: u8?) {
  var input = copy sample.bytes
  index = Int(position) % input.size
  if new_byte is some(byte) { input[index] = byte } else { input.truncate(index) }
  regions = parse(input.utf8_lossy()) catch _ { return }
  expect regions.size <= 3
}

type Page = Int where 0 <= it <= 9

data Entry { first: Page, more: Page }

fn Entry.end(self) -> Int { @first + @more + 1 }

// Each entry is named for its place in the map.
fn map_of(entries: [Entry]) -> Text {
  var map = ""
  for place, entry in entries {
    map.add("{(entry.first * 4096).hex(8)}-{(entry.end() * 4096).hex(8)} rw-p 0 00:00 0 {place}\n")
    map.add("KernelPageSize: 4 kB\nAnonymous: 0 kB\nSwap: 0 kB\nVmFlags: rd wr\n")
  }

  map
}

test "each address that a map shows is in just one region, as it was last shown" (
  drawn: List<Entry>,
  is_in_kernels_order: Bool,
) {
  entries = if is_in_kernels_order { drawn.sorted_by(entry => entry.end()) } else { drawn }
  regions = parse(map_of(entries))
  expect regions.all(region => region.size > 0)
  for page in 0..20 {
    found = regions.filter(region => 0 <= page * 4096 - Int(region.start) < region.size)
    latest = entries.find_last_where(entry => entry.first <= page < entry.end())
    expect found.size == if latest is none { 0 } else { 1 }
    if is_in_kernels_order { expect found.first()?.name.to_int() == latest }
  }
}
