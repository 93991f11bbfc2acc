import system { FakeDisk }
import tasks
import ./filter
import ./kernel

with Fs, Disk, FileInfo, FileControl = FakeDisk.new()

fn worker() -> Measured {
  Measured {
    pid: 11,
    start_time: 777,
    name: "db",
    is_undumpable: false,
    settings: Settings { filter: filter.essential, limit: 0 },
    ceiling: 0,
    estimates: Estimates.of(kernel.snapshot_of([])),
  }
}

// A file that's already open then gives ESRCH, which has no reason of its own.
test "a process that's reaped while its stat is being read has exited" {
  Fs.read.answer_next(:failed(:other))
  expect process.confirm_running(11, 777) fails :not_running(11)
}

test "a process that's still there hasn't exited, even if its stat can't be read" {
  write_stat(11, mapped_bytes: 4096)
  for _ in 0..2 { Fs.read.answer_next(:failed(:other)) }
  expect process.confirm_running(11, 777) fails :unreadable(_)

  Fs.denied = ["/proc/11/stat"]
  expect not worker().has_exited()
}

fn write_stat(thread: Int, mapped_bytes: Int) {
  Fs.files["/proc/{thread}/stat"] = "{thread} (db) S{" 0".repeat(18)} 777 {mapped_bytes}\n".bytes
  Fs.folders["/proc/11/task/{thread}"] = true
}

test "a process outlives its main thread, unless its other threads are about to follow" {
  write_stat(11, mapped_bytes: 0)
  write_stat(12, mapped_bytes: 0)
  write_stat(14, mapped_bytes: 4096)
  Fs.folders["/proc/11/task/13"] = true
  expect not worker().has_exited()

  (has_exited, _) = tasks.all(
    () => worker().has_exited(),
    () => {
      _ = tasks.sleep(1s)
      write_stat(14, mapped_bytes: 0)
    },
  )

  expect has_exited
}
