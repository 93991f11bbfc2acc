// Reads what /proc says about a running process.
import file_details
import io
import tasks
import ./classes
import ./filter { Filter, filter_count }
import ./smaps { Device, Region }

pub type Pid = Int where 1 <= it <= 0x7fff_ffff

pub data Snapshot {
  pid: Pid,
  start_time: u64,
  name: Text,
  threads: u32,
  is_undumpable: Bool = false,
  regions: List<Region>,
  dax_devices: List<Device> = [],
} where not regions.is_empty()

pub type ReadError =
  | not_running(Pid)
  | is_thread(Pid, of: Pid)
  | unreadable(io.Error)
  | malformed(Pid, place: Text)

pub fn ReadError.message(self) -> Text {
  match self {
    :not_running(pid) => "process {pid} isn't running, or has no memory of its own"
    :is_thread(thread, pid) => "{thread} is a thread of process {pid}"
    :unreadable(error) => "{error.unquoted()}"
    :malformed(pid, place) => "can't understand /proc/{pid}/{place}"
  }
}

// A thread's files turn unreadable or empty when it exits, so then we ask one that's left. The
// names of files and processes needn't be UTF-8.
fn read_file(pid: Pid, name: Str) -> Text {
  var thread = pid
  loop {
    asked = thread
    contents = io.read("/proc/{asked}/{name}") catch e {
      thread = live_thread(pid)
      if thread == asked { fail ReadError.unreadable(e) }
      continue
    }

    if contents.is_empty() { thread = live_thread(pid) }
    if thread == asked { return contents.utf8_lossy() }
  }
}

// Kernel threads, zombies and threads that are exiting have no memory.
data Stat { parent: Int, start_time: u64, has_memory: Bool }

// Reads fields 4, 22 and 23. Field 2 is the name in parentheses, and may hold any characters.
fn parse_stat(stat: Str) -> Stat? {
  (_, some(from_third)) = stat.cut_last(')') else return none
  parent = try from_third.words().get(4 - 3)
  start_time = try from_third.words().get(22 - 3)
  mapped_bytes = try from_third.words().get(23 - 3)
  Stat {
    parent: try parent.to_int(),
    start_time: try start_time.to_u64(),
    has_memory: (try mapped_bytes.to_u64()) > 0,
  }
}

fn read_stat(pid: Pid) -> Stat {
  file: Path = "/proc/{pid}/stat"

  // If the process is reaped while the file is open, only a second try finds it missing.
  contents = (io.read(file) catch io.Error { reason: :other, .. } { io.read(file) }) catch e {
    fail if e.reason is :missing { ReadError.not_running(pid) } else { ReadError.unreadable(e) }
  }

  parse_stat(contents.utf8_lossy()) else fail ReadError.malformed(pid, "stat")
}

// Returns a thread under which /proc shows the process's memory and filter. That's the main thread,
// unless it has exited and left others running.
pub fn live_thread(pid: Pid) -> Pid {
  if read_stat(pid).has_memory { return pid }
  names = io.list_names("/proc/{pid}/task") catch e {
    _ = read_stat(pid)  // It may have been reaped meanwhile.
    fail if e.reason is :missing { ReadError.not_running(pid) } else { ReadError.unreadable(e) }
  }

  for name in names {
    id = name.to_int() else fail ReadError.malformed(pid, "task")
    thread = Pid.of(id) else fail ReadError.malformed(pid, "task")
    stat = read_stat(thread) catch :not_running(_) { continue }
    if stat.has_memory { return thread }
  }

  fail ReadError.not_running(pid)
}

// A process that's ending loses its threads one by one, and the last can look just like threads
// that will run on. So if the main thread is gone, this gives the others up to two seconds to
// follow.
pub fn wait_for_dying_threads(pid: Pid) {
  for _ in 0..200 {
    thread = live_thread(pid) catch _ { return }
    if thread == pid or tasks.sleep(10ms) is not :woke { return }
  }
}

// Waits while the kernel has the process's memory map locked, unless the map can't be read.
pub fn wait_for_map(pid: Pid) {
  _ = read_file(pid, "maps") catch _ { return }
}

// A process's files turn unreadable or odd as it exits, so this comes before blaming one.
fn fail_if_gone(pid: Pid) { _ = live_thread(pid) }

// A process ID can be reused, and the start time tells its owners apart.
fn read_start_time(pid: Pid) -> u64 {
  stat = read_stat(pid)
  if not stat.has_memory { fail_if_gone(pid) }
  stat.start_time
}

pub fn confirm_running(pid: Pid, start_time: u64) {
  if read_start_time(pid) != start_time { fail ReadError.not_running(pid) }
}

pub data Identity { pid: Pid, start_time: u64 }

pub fn Identity.is_gone(self) -> Bool {
  confirm_running(@pid, @start_time) catch e { return e is :not_running(_) }
  false
}

pub data Entry { identity: Identity, parent: Int }

// Every process that this user may see, including zombies. The kernel's own lists of children
// aren't always built in, and can skip a running child when another exits.
pub fn list_all() -> List<Entry> {
  names = io.list_names("/proc") catch e { fail ReadError.unreadable(e) }
  var entries = List<Entry>()
  for name in names {
    id = name.to_int() else continue
    pid = Pid.of(id) else continue
    stat = read_stat(pid) catch e {
      if e is :not_running(_) | :unreadable(io.Error { reason: :denied, .. }) { continue }
      fail e
    }

    entries.push(Entry {
      identity: Identity { pid, start_time: stat.start_time },
      parent: stat.parent,
    })
  }

  entries
}

data Status { name: Text, leader: Pid, threads: u32, effective_user: Int }

fn parse_status(status: Str) -> Status? {
  lines = status.lines()
  leader = try smaps.field(lines, "Tgid:")
  threads = try smaps.field(lines, "Threads:")
  users = try smaps.field(lines, "Uid:")
  Status {
    name: try smaps.field(lines, "Name:"),
    leader: try Pid.of(try leader.to_int()),
    threads: try u32.of(try threads.to_int()),
    effective_user: try users.words().get(1)?.to_int(),
  }
}

// The kernel gives root the files of a process that isn't dumpable, as after it changes its user.
fn is_undumpable(pid: Pid, status: Status) -> Bool {
  thread = live_thread(pid)
  found = file_details.metadata("/proc/{thread}/status", follow: false) catch e {
    fail_if_gone(pid)
    fail ReadError.unreadable(e)
  }

  file = found else fail ReadError.not_running(pid)
  file.user != status.effective_user
}

pub fn inspect(pid: Pid) -> Snapshot {
  start_time = read_start_time(pid)
  status = parse_status(read_file(pid, "status")) else {
    fail_if_gone(pid)
    fail ReadError.malformed(pid, "status")
  }

  if status.leader != pid { fail ReadError.is_thread(pid, status.leader) }

  dax_devices = classes.dax_devices(read_file(pid, "mountinfo"))
  map = read_file(pid, "smaps")
  regions = smaps.parse(map) catch e {
    fail ReadError.malformed(pid, "smaps, line {e.line_number}")
  }

  // If the process exits while its map is being read, the map just ends early.
  confirm_running(pid, start_time)
  if regions.is_empty() { fail ReadError.not_running(pid) }
  Snapshot {
    pid,
    start_time,
    name: status.name,
    threads: status.threads,
    is_undumpable: is_undumpable(pid, status),
    regions,
    dax_devices,
  }
}

// The kernel's RLIM_INFINITY.
pub const unlimited = u64.max_value()

// What this program changes. `limit` is the soft limit on the size of a core file, in bytes.
pub data Settings { filter: Filter, limit: u64 }

data Limit { soft: u64, hard: u64 }

fn parse_limit(limits: Str, label: Str) -> Limit? {
  row = try smaps.field(limits.lines(), label)
  [soft, hard, ..] = row.words()
      .map(word => if word == "unlimited" { some(unlimited) } else { word.to_u64() })
    else return none
  Limit { soft: try soft, hard: try hard }
}

fn read_limit(pid: Pid, label: Str) -> Limit {
  parse_limit(read_file(pid, "limits"), label) else fail ReadError.malformed(pid, "limits")
}

fn parse_filter(text: Str) -> Filter? {
  bits = try text.trim().parse_digits(16)
  if bits < filter_count { Filter { bits: u16(bits) } } else { none }
}

pub fn read_settings(pid: Pid) -> Settings {
  text = read_file(pid, "coredump_filter")
  filter = parse_filter(text) else fail ReadError.malformed(pid, "coredump_filter")
  Settings { filter, limit: read_limit(pid, "Max core file size").soft }
}

// Unlike the core size limit, this one counts a dump's holes.
pub fn read_file_size_limit(pid: Pid) -> u64 { read_limit(pid, "Max file size").soft }

// The largest dump that the process could write if we raised its soft limit. The limit on the size
// of any file cuts a dump short too.
pub fn read_ceiling(pid: Pid) -> u64 {
  min(read_limit(pid, "Max core file size").hard, read_file_size_limit(pid))
}
