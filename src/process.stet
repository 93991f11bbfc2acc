// Reads what /proc says about a running process.
part process/parsing, process/threads

import file_details
import io
import tasks
import ./classes
import ./filter { Filter, filter_count }
import ./smaps { Device, Region }

pub type Pid = Int where 1 <= it <= 0x7fff_ffff

pub data Snapshot {
  pid: Pid,
  start_time: u64,
  name: Text,
  threads: u32,
  is_undumpable: Bool = false,
  regions: List<Region>,
  dax_devices: List<Device> = [],
} where not regions.is_empty()

pub type ReadError =
  | not_running(Pid)
  | restless(Pid)
  | is_thread(Pid, of: Pid)
  | unreadable(io.Error)
  | malformed(Pid, place: Text)

pub fn ReadError.message(self) -> Text {
  match self {
    :not_running(pid) => "process {pid} isn't running, or has no memory of its own"
    :restless(pid) => "process {pid} replaces its threads or its program too fast to be read"
    :is_thread(thread, pid) => "{thread} is a thread of process {pid}"
    :unreadable(error) => "{error.unquoted()}"
    :malformed(pid, place) => "can't understand /proc/{pid}/{place}"
  }
}

// The names of files and processes needn't be UTF-8.
fn read_file(thread: Pid, name: Str) -> Text {
  contents = io.read("/proc/{thread}/{name}") catch e { fail ReadError.unreadable(e) }
  contents.utf8_lossy()
}

fn read_parsed<T: Owned>(pid: Pid, name: Str, parse: fn(Str) -> T?) -> T {
  ask_a_thread(
    pid,
    thread => some(parse(read_file(thread, name)) else fail ReadError.malformed(pid, name)),
  )
}

fn read_map(pid: Pid, name: Str) -> Text {
  ask_a_thread(pid, thread => {
    map = read_file(thread, name)
    if map.is_empty() { none } else { map }
  })
}

// Waits while the kernel has the process's memory map locked, unless the map can't be read.
pub fn wait_for_map(pid: Pid) {
  _ = read_map(pid, "maps") catch _ { return }
}

// A process ID can be reused, and the start time tells its owners apart.
fn read_start_time(pid: Pid) -> u64 {
  stat = read_stat(pid)
  if not stat.has_memory { _ = live_thread(pid) }
  stat.start_time
}

pub fn confirm_running(pid: Pid, start_time: u64) {
  if read_start_time(pid) != start_time { fail ReadError.not_running(pid) }
}

pub data Identity { pid: Pid, start_time: u64 }

pub fn Identity.is_gone(self) -> Bool {
  confirm_running(@pid, @start_time) catch e { return e is :not_running(_) }
  false
}

// Like is_gone, but it gives a process that's ending the time to finish.
pub fn Identity.has_exited(self) -> Bool {
  claim result == (confirm_running(@pid, @start_time) failed :not_running(_))

  wait_for_dying_threads(@pid)
  @is_gone()
}

pub data Entry { identity: Identity, parent: Int }

// Every process that this user may see, including zombies. The kernel's own lists of children
// aren't always built in, and can skip a running child when another exits.
pub fn list_all() -> List<Entry> {
  names = io.list_names("/proc") catch e { fail ReadError.unreadable(e) }
  var entries = List<Entry>()
  for name in names {
    pid = parse_pid(name) else continue
    stat = read_stat(pid) catch e {
      if e is :not_running(_) | :unreadable(io.Error { reason: :denied, .. }) { continue }
      fail e
    }

    entries.push(Entry {
      identity: Identity { pid, start_time: stat.start_time },
      parent: stat.parent,
    })
  }

  entries
}

// The kernel gives root the files of a process that isn't dumpable, as after it changes its user.
// It does the same with those of a thread that has exited.
fn is_undumpable(pid: Pid, status: Status) -> Bool {
  ask_a_thread(pid, thread => {
    found = file_details.metadata("/proc/{thread}/status", follow: false) catch e {
      fail ReadError.unreadable(e)
    }

    file = try found
    if live_thread(pid) != thread { return none }
    file.user != status.effective_user
  })
}

pub fn inspect(pid: Pid) -> Snapshot {
  start_time = read_start_time(pid)
  status = read_parsed(pid, "status", parse_status)
  if status.leader != pid { fail ReadError.is_thread(pid, status.leader) }

  mounts = ask_a_thread(pid, thread => some(read_file(thread, "mountinfo")))
  dax_devices = classes.dax_devices(mounts)
  map = read_map(pid, "smaps")
  regions = smaps.parse(map) catch e {
    fail ReadError.malformed(pid, "smaps, line {e.line_number}")
  }

  // If the process exits while its map is being read, the map just ends early.
  confirm_running(pid, start_time)
  Snapshot {
    pid,
    start_time,
    name: status.name,
    threads: status.threads,
    is_undumpable: is_undumpable(pid, status),
    regions,
    dax_devices,
  }
}

// The kernel's RLIM_INFINITY.
pub const unlimited = u64.max_value()

// What this program changes. `limit` is the soft limit on the size of a core file, in bytes.
pub data Settings { filter: Filter, limit: u64 }

fn read_limit(pid: Pid, label: Str) -> Limit {
  read_parsed(pid, "limits", limits => parse_limit(limits, label))
}

pub fn read_settings(pid: Pid) -> Settings {
  filter = read_parsed(pid, "coredump_filter", parse_filter)
  Settings { filter, limit: read_limit(pid, "Max core file size").soft }
}

pub fn read_hard_limit(pid: Pid) -> u64 { read_limit(pid, "Max core file size").hard }

// Unlike the core size limit, this one counts a dump's holes.
pub fn read_file_size_limit(pid: Pid) -> u64 { read_limit(pid, "Max file size").soft }
