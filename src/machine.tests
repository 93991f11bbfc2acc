// A simulated /proc, for the tests that run main.
import server/scenarios { write_file }

pub const mib = 1 << 20

fn region(start: Int, size: Int, backing: Str, flags: Str) -> Text {
  """
    {start.hex(8)}-{(start + size).hex(8)} rw-p 00000000 {backing}
    KernelPageSize: 4 kB
    Anonymous: 0 kB
    Swap: 0 kB
    VmFlags: {flags}

    """
}

pub fn write_stat(pid: Int, start_time: Int = 777, mapped_bytes: Int = 4096) {
  write_file("/proc/{pid}/stat", "{pid} (db) 1) S{" 0".repeat(18)} {start_time} {mapped_bytes} 9\n")
}

pub fn write_limits(pid: Int, soft: Str, hard: Str = "unlimited", file_size: Str = "unlimited") {
  write_file(
    "/proc/{pid}/limits",
    """
      Limit               Soft Limit  Hard Limit  Units
      Max file size       {file_size}  unlimited  bytes
      Max core file size  {soft}  {hard}  bytes
      """,
  )
}

// Adds a process with 1 MiB of code, a heap and a shared cache.
pub fn add_worker(pid: Int, heap: Int, cache: Int) {
  write_stat(pid)
  write_limits(pid, soft: "0")
  write_file("/proc/{pid}/coredump_filter", "00000033\n")
  write_file("/proc/{pid}/status", "Name:\tdb\nTgid:\t{pid}\nThreads:\t1\n")
  write_file("/proc/{pid}/mountinfo", "21 1 254:0 / / rw - ext4 /dev/vda rw\n")
  write_file(
    "/proc/{pid}/smaps",
    region(mib, mib, "fe:00 12 /bin/db", "rd ex")
      + region(1 << 30, heap, "00:00 0 [heap]", "rd wr ac")
      + region(1 << 40, cache, "00:01 3 /dev/zero (deleted)", "rd wr sh"),
  )
}
