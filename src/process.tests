import system { At, FakeDisk }
import ./measured { Measured }

with Fs, Disk, FileInfo, FileControl = FakeDisk.new()

const worker = Identity { pid: 11, start_time: 777 }

// What process 11 may do during a read of /proc. It can call exec once a second thread is running,
// which then takes over the main thread's ID. The read that this overtakes goes wrong in some way.
type Step = idles | replaces_thread | execs(Tear)
type Tear = is_missing | is_reaped | is_emptied
type Steps = List<Step> where it.size <= 40

// `thread` is the one that has the process's memory.
type RestlessProcess { steps: Deque<Step>, thread: Int = 11 }

// Returns how the step tears the read, if it does.
fn RestlessProcess.take_step(edit self) -> Tear? {
  match @steps.pop_front() else :idles {
    :idles => {}
    :replaces_thread => @thread += 1
    :execs(tear) => if replace(edit @thread, 11) != 11 { return tear }
  }

  none
}

fn stat_line(threads: Int, mapped_bytes: Int) -> List<u8> {
  parent = if threads == 0 { 0 } else { 1 }
  "11 (db) S {parent}{" 0".repeat(15)} {threads} 0 777 {mapped_bytes} 9 0 0 0 0\n".bytes
}

RestlessProcess is Fs {
  fn read(edit self, at: At, max_bytes: Int) -> Fs.read {
    :path(path) = at else panic("not a path")
    [_, _, id, name] = "{path}".split('/').map(part => "{part}") else panic("not in /proc")
    tear = @take_step()
    has_memory = id == "{@thread}"
    if tear == :is_missing or not (has_memory or id == "11") { return :failed(:missing) }
    if tear == :is_reaped { return :failed(:other) }
    if name == "stat" {
      if tear == :is_emptied { return :ok(stat_line(threads: 0, mapped_bytes: 0)) }
      return :ok(stat_line(if @thread == 11 { 1 } else { 2 }, if has_memory { 4096 } else { 0 }))
    }

    if has_memory and tear is none { return Fs.read(at, max_bytes) }
    if name == "mountinfo" { :failed(:invalid) } else { :ok([]) }
  }

  fn list(edit self, at: At) -> Fs.list {
    :path(path) = at else panic("not a path")
    if "{path}" == "/proc" { return :ok(["11"]) }
    if @take_step() is not none { return :failed(:missing) }
    :ok(if @thread == 11 { ["11"] } else { ["11", "{@thread}"] })
  }

  forward begin, write, list_with_stat, stat_path, prefetch, mkdir, mkdir_above, rename, remove
}

// The process has three threads.
fn write_stat(thread: Int, mapped_bytes: Int) {
  Fs.files["/proc/{thread}/stat"] = stat_line(threads: 3, mapped_bytes: mapped_bytes)
  Fs.folders["/proc/11/task/{thread}"] = true
}

// A file that's already open then gives ESRCH, which has no reason of its own.
test "a process that's reaped while its stat is being read has exited" {
  Fs.read.answer_next(:failed(:other))
  expect confirm_running(11, 777) fails :not_running(11)
}

test "a process that's still there hasn't exited, even if its stat can't be read" {
  write_stat(11, mapped_bytes: 4096)
  for _ in 0..2 { Fs.read.answer_next(:failed(:other)) }
  expect confirm_running(11, 777) fails :unreadable(_)

  Fs.denied = ["/proc/11/stat"]
  expect not worker.has_exited()
}

test "a process outlives its main thread, unless its other threads are about to follow" {
  write_stat(11, mapped_bytes: 0)
  write_stat(12, mapped_bytes: 0)
  write_stat(14, mapped_bytes: 4096)
  Fs.folders["/proc/11/task/13"] = true
  expect not worker.has_exited()

  (has_exited, _) = tasks.all(
    () => worker.has_exited(),
    () => {
      _ = tasks.sleep(1s)
      write_stat(14, mapped_bytes: 0)
    },
  )

  expect has_exited
}

test "however its threads come and go, a process is running, and is measured the same" (
  steps: Steps,
) {
  for thread in 11..=11 + steps.size {
    for (name, text) in [
      ("status", "Name: db\nTgid: 11\nUid: 0 0\nThreads: 1\n"),
      ("mountinfo", ""),
      (
        "smaps",
        "1000-2000 rw-p 0 0:0 0\nKernelPageSize: 4 kB\nAnonymous: 4 kB\nSwap: 0 kB\nVmFlags:",
      ),
      ("coredump_filter", "00000033\n"),
      ("limits", "Max file size 1 2\nMax core file size 3 4\n"),
    ] {
      Fs.files["/proc/{thread}/{name}"] = text.bytes
    }
  }

  still = with Fs = RestlessProcess { steps: Deque() } { Measured.of(11) }
  with Fs = RestlessProcess { steps: Deque.of(steps) } {
    match each("measure", "ask", "list") {
      "measure" => { expect Measured.of(11) == still }
      "ask" => { expect not still.identity().is_gone() }
      else => {
        expect list_all() == [Entry { identity: still.identity(), parent: 1 }]
      }
    }
  }
}
