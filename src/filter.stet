// The kinds of memory that /proc/PID/coredump_filter tells apart. See core(5).

// The rows are in the order of the kernel's bits.
pub table Kind | bit: u16 | label: Str     | description: Str {
  private_anon | 0x001    | "private-anon" | "stacks, heap and a program's variables (always kept)"
  shared_anon  | 0x002    | "shared-anon"  | "shared caches: MAP_SHARED without a file, System V, memfd"
  private_file | 0x004    | "private-file" | "code, constants and other privately mapped files"
  shared_file  | 0x008    | "shared-file"  | "files mapped with MAP_SHARED, including /dev/shm"
  elf_headers  | 0x010    | "elf-headers"  | "the first page of each program and library, for build IDs"
  private_huge | 0x020    | "private-huge" | "private hugetlb pages"
  shared_huge  | 0x040    | "shared-huge"  | "shared hugetlb pages"
  private_dax  | 0x080    | "private-dax"  | "privately mapped persistent memory"
  shared_dax   | 0x100    | "shared-dax"   | "shared persistent memory"
}

pub const filter_count = 512

// A set of kinds, as the kernel writes it.
pub data Filter { bits: u16 } where bits < filter_count

// The least that a dump may hold.
pub const essential = Filter { bits: Kind.private_anon.bit }

pub fn Filter.has(self, kind: Kind) -> Bool { (@bits & kind.bit) != 0 }

pub fn Filter.adding(self, kind: Kind) -> Filter {
  claim every other: Kind { result.has(other) == (other == kind or @has(other)) }

  Filter { bits: @bits | kind.bit }
}

pub spec fn Filter.has_all(self, other: Filter) -> Bool {
  every kind: Kind {
    if other.has(kind) { @has(kind) }
  }
}

pub fn Filter.of_kinds(kinds: [Kind]) -> Filter {
  var filter = Filter { bits: 0 }
  for kind in kinds { filter = filter.adding(kind) }
  filter
}

pub fn Filter.kinds(self) -> List<Kind> { Kind.all.filter(kind => @has(kind)) }

// The kernel reads a number without its 0x as decimal or octal.
pub fn Filter.hex(self) -> Text { "0x{@bits.hex(3)}" }

test "the kernel's default filter" {
  filter = Filter.of_kinds([:private_huge, :private_anon, :elf_headers, :shared_anon])
  expect filter.hex() == "0x033"
  expect filter.kinds() == [:private_anon, :shared_anon, :elf_headers, :private_huge]
}
