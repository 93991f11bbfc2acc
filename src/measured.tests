import system { FakeDisk }
import ./filter
import ./kernel

with Fs, Disk, FileInfo, FileControl = FakeDisk.new()

fn worker() -> Measured {
  Measured {
    pid: 11,
    start_time: 777,
    name: "db",
    is_undumpable: false,
    settings: Settings { filter: filter.essential, limit: 0 },
    ceiling: 0,
    estimates: Estimates.of(kernel.snapshot_of([])),
  }
}

// A file that's already open then gives ESRCH, which has no reason of its own.
test "a process that's reaped while its stat is being read has exited" {
  Fs.read.answer_next(:failed(:other))
  expect worker().has_exited()
}

test "a process that's still there hasn't exited, even if its stat can't be read" {
  Fs.files["/proc/11/stat"] = []
  Fs.read.answer_next(:failed(each(:other, :denied)))
  expect not worker().has_exited()
}
