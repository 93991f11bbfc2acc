const mounts = """
  21 1 254:0 / / rw,relatime - ext4 /dev/vda rw
  22 21 259:16 / /pmem rw shared:1 - xfs /dev/pmem0 rw,attr2,dax=always,noquota
  23 21 259:17 / /old\\040pmem rw - ext4 /dev/pmem1 rw,dax
  24 21 259:18 / /dax rw - ext4 /dev/pmem2 rw,dax=never
  """

expect dax_devices(mounts) == [Device { major: 259, minor: 16 }, Device { major: 259, minor: 17 }]

fn class_of(device: Str, name: Str, flags: Str, swapped: Int = 0) -> Class {
  text = """
    1000-2000 ---p 00000000 {device} 0   {name}
    KernelPageSize: 4 kB
    Anonymous: 0 kB
    Swap: {swapped} kB
    VmFlags: {flags}
    """
  classify(smaps.parse(text)[0], dax_devices(mounts))
}

test "memory with no file" {
  expect class_of("00:00", each("", "[heap]", "[stack]", "[anon:arena]"), "rd wr") == :private_anon
  expect class_of("00:00", "", each("mr mw me", "mr mw me nr")) == :reserved
  expect class_of("00:00", "", "mr mw me ac") == :private_anon
  expect class_of("00:00", "", "rd nr", swapped: 4) == :private_anon
  expect class_of("00:00", "[heap]", "rd wr dd") == :excluded
  expect class_of("00:00", "[vvar]", "rd pf io dd") == :kernel
  expect class_of("00:00", "[vsyscall]", "ex") == :kernel
}

test "files" {
  expect class_of("fe:00", "/lib/libc.so", "rd ex") == :private_file
  expect class_of("fe:00", "/lib/libc.so", each("rd wr", "rd ac", "rd mw nr")) == :written_file
  expect class_of("fe:00", "/db/table", each("rd mw", "rd ms nr")) == :private_file
  expect class_of("fe:00", "/db/opened-read-only", "rd ms") == :private_file
  expect class_of("fe:00", "/db/table", "rd wr sh ms") == :shared_file
  expect class_of("00:19", "/dev/shm/sem.x (deleted)", "rd wr sh") == :unlinked_file
  expect class_of("00:05", "/dev/mem", "rd wr sh io") == :excluded
}

test "shared caches" {
  name =
    each("/dev/zero (deleted)", "/SYSV00000000 (deleted)", "/memfd:x (deleted)", "[anon_shmem:x]")
  expect class_of("00:01", name, "rd wr sh") == :shared_anon
  expect class_of("00:01", name, "rd wr sh dd") == :excluded
}

test "huge pages and persistent memory have bits of their own" {
  expect class_of("00:10", "/anon_hugepage (deleted)", "rd wr ht") == :private_huge
  expect class_of("00:10", "/SYSV00000000 (deleted)", "rd wr sh ht") == :shared_huge
  expect class_of("103:10", "/pmem/pool", "rd wr sh") == :shared_dax
  expect class_of("103:10", "/pmem/pool", "rd wr") == :private_dax
  expect class_of("103:12", "/dax/pool", "rd wr sh") == :shared_file
  expect class_of("00:05", "/dev/dax0.0", "rd wr sh") == :shared_dax
}

// For shared memory, `Swap:` counts the pages of the segment itself.
test "a read-only segment that's partly in swap wasn't written by this process" {
  expect class_of("00:01", "/SYSV00000000 (deleted)", "rd mr me ms", swapped: 4) == :private_file
}

test "swapping never changes the class of MAP_SHARED memory, or counts it with the heap" {
  name = each("/SYSV00000000 (deleted)", "/memfd:x (deleted)", "/dev/shm/x", "/dev/shm/x (deleted)")
  flags = "ms {each("rd", "", "rd wr mw sh", "rd mw sh")} {each("", "nr", "dd")}"
  class = class_of("00:01", name, flags, swapped: 4)
  expect class == class_of("00:01", name, flags) and not class.is_dumped(filter.essential)
}
