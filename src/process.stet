// Reads what /proc says about a running process.
import file_details
import io
import tasks
import ./classes
import ./filter { Filter, filter_count }
import ./smaps { Device, Region }

pub type Pid = Int where 1 <= it <= 0x7fff_ffff

pub data Snapshot {
  pid: Pid,
  start_time: u64,
  name: Text,
  threads: u32,
  is_undumpable: Bool = false,
  regions: List<Region>,
  dax_devices: List<Device> = [],
} where not regions.is_empty()

pub type ReadError =
  | not_running(Pid)
  | restless(Pid)
  | is_thread(Pid, of: Pid)
  | unreadable(io.Error)
  | malformed(Pid, place: Text)

pub fn ReadError.message(self) -> Text {
  match self {
    :not_running(pid) => "process {pid} isn't running, or has no memory of its own"
    :restless(pid) => "process {pid} replaces its threads or its program too fast to be read"
    :is_thread(thread, pid) => "{thread} is a thread of process {pid}"
    :unreadable(error) => "{error.unquoted()}"
    :malformed(pid, place) => "can't understand /proc/{pid}/{place}"
  }
}

// Each try takes some microseconds, and most succeed even if no thread lives over a millisecond.
const most_tries = 1000

// A thread's files turn unreadable, empty or odd as it exits, and so do the main thread's as
// another calls exec and takes its ID. So after any failure, this asks a thread that's left.
fn ask_a_thread<T>(pid: Pid, ask: fn(Pid) -> T fails ReadError) -> T {
  var thread = pid, tries = 1
  loop {
    answer = ask(thread) catch e {
      asked = replace(edit thread, live_thread(pid))
      if tries == most_tries {
        fail if thread == asked { e } else { ReadError.restless(pid) }
      }

      tries += 1
      continue
    }

    return answer
  }
}

// The names of files and processes needn't be UTF-8.
fn read_file(thread: Pid, name: Str) -> Text {
  contents = io.read("/proc/{thread}/{name}") catch e { fail ReadError.unreadable(e) }
  contents.utf8_lossy()
}

fn read_parsed<T: Owned>(pid: Pid, name: Str, parse: fn(Str) -> T?) -> T {
  ask_a_thread(
    pid,
    thread => parse(read_file(thread, name)) else fail ReadError.malformed(pid, name),
  )
}

fn read_map(pid: Pid, name: Str) -> Text {
  ask_a_thread(pid, thread => {
    map = read_file(thread, name)
    if map.is_empty() { fail ReadError.restless(pid) }
    map
  })
}

// Kernel threads, zombies and threads that are exiting have no memory. `threads` counts those of
// the whole process, until each is reaped. It's 0 if this one was reaped as it was read.
data Stat { parent: Int, threads: Int, start_time: u64, has_memory: Bool, stack_start: u64 }

// Reads fields 4, 20, 22, 23 and 28. Field 2 is the name in parentheses, and may hold anything.
fn parse_stat(stat: Str) -> Stat? {
  (_, some(from_third)) = stat.cut_last(')') else return none
  parent = try from_third.words().get(4 - 3)
  threads = try from_third.words().get(20 - 3)
  start_time = try from_third.words().get(22 - 3)
  mapped_bytes = try from_third.words().get(23 - 3)
  stack_start = try from_third.words().get(28 - 3)
  Stat {
    parent: try parent.to_int(),
    threads: try threads.to_int(),
    start_time: try start_time.to_u64(),
    has_memory: (try mapped_bytes.to_u64()) > 0,
    stack_start: try stack_start.to_u64(),
  }
}

// If the thread is reaped during a read, only a second one shows whether its ID went with it, or
// passed to a thread that called exec.
fn read_stat(pid: Pid) -> Stat {
  first = some(read_stat_once(pid)) catch _ { none }
  if first is some(stat) and stat.threads > 0 { stat } else { read_stat_once(pid) }
}

fn read_stat_once(pid: Pid) -> Stat {
  text = read_file(pid, "stat") catch :unreadable(io.Error { reason: :missing, .. }) {
    fail ReadError.not_running(pid)
  }

  parse_stat(text) else fail ReadError.malformed(pid, "stat")
}

// Returns a thread under which /proc shows the process's memory and filter. That's the main thread,
// unless it has exited and left others running.
//
// A listing can miss a thread that's born meanwhile. So the process has ended only if the kernel's
// own count of its threads is just those that were seen without memory, both before and after.
pub fn live_thread(pid: Pid) -> Pid {
  var ended = List<Pid>()
  for _ in 0..most_tries {
    main = read_stat(pid)
    if main.has_memory { return pid }
    if main.threads == 1 { fail ReadError.not_running(pid) }

    ended_before = replace(edit ended, [])
    for thread in list_threads(pid) {
      stat = read_stat(thread) catch :not_running(_) { continue }
      if stat.has_memory { return thread }
      ended.push(thread)
    }

    if ended == ended_before and 0 < ended.size == main.threads { fail ReadError.not_running(pid) }
  }

  fail ReadError.restless(pid)
}

// There are none if the main thread is reaped meanwhile.
fn list_threads(pid: Pid) -> List<Pid> {
  names = io.list_names("/proc/{pid}/task") catch e {
    if e.reason is :missing | :other { return [] }
    fail ReadError.unreadable(e)
  }

  names.map(name => parse_pid(name) else fail ReadError.malformed(pid, "task"))
}

fn parse_pid(text: Str) -> Pid? { Pid.of(try text.to_int()) }

// What a change of settings has to go through. It's different once that thread has ended, or the
// process has called exec, which starts the stack at a new random address.
pub data Foothold { thread: Pid, stack_start: u64 }

// Returns none if the process has exited, or can't be read.
pub fn find_foothold(pid: Pid) -> Foothold? {
  ask_a_thread(pid, thread => {
    stat = read_stat(thread)
    if not stat.has_memory { fail ReadError.restless(pid) }
    some(Foothold { thread, stack_start: stat.stack_start })
  }) catch _ {
    none
  }
}

// A process that's ending loses its threads one by one, and the last can look just like threads
// that will run on. So if the main thread is gone, this gives the others up to two seconds to
// follow.
pub fn wait_for_dying_threads(pid: Pid) {
  for _ in 0..200 {
    thread = live_thread(pid) catch _ { return }
    if thread == pid or tasks.sleep(10ms) is not :woke { return }
  }
}

// Waits while the kernel has the process's memory map locked, unless the map can't be read.
pub fn wait_for_map(pid: Pid) {
  _ = read_map(pid, "maps") catch _ { return }
}

// A process ID can be reused, and the start time tells its owners apart.
fn read_start_time(pid: Pid) -> u64 {
  stat = read_stat(pid)
  if not stat.has_memory { _ = live_thread(pid) }
  stat.start_time
}

pub fn confirm_running(pid: Pid, start_time: u64) {
  if read_start_time(pid) != start_time { fail ReadError.not_running(pid) }
}

pub data Identity { pid: Pid, start_time: u64 }

pub fn Identity.is_gone(self) -> Bool {
  confirm_running(@pid, @start_time) catch e { return e is :not_running(_) }
  false
}

pub data Entry { identity: Identity, parent: Int }

// Every process that this user may see, including zombies. The kernel's own lists of children
// aren't always built in, and can skip a running child when another exits.
pub fn list_all() -> List<Entry> {
  names = io.list_names("/proc") catch e { fail ReadError.unreadable(e) }
  var entries = List<Entry>()
  for name in names {
    pid = parse_pid(name) else continue
    stat = read_stat(pid) catch e {
      if e is :not_running(_) | :unreadable(io.Error { reason: :denied, .. }) { continue }
      fail e
    }

    entries.push(Entry {
      identity: Identity { pid, start_time: stat.start_time },
      parent: stat.parent,
    })
  }

  entries
}

type ThreadCount = u32 where it > 0

data Status { name: Text, leader: Pid, threads: ThreadCount, effective_user: Int }

fn parse_status(status: Str) -> Status? {
  lines = status.lines()
  leader = try smaps.field(lines, "Tgid:")
  threads = try smaps.field(lines, "Threads:")
  users = try smaps.field(lines, "Uid:")
  Status {
    name: try smaps.field(lines, "Name:"),
    leader: try parse_pid(leader),
    threads: try ThreadCount.of(try threads.to_int()),
    effective_user: try users.words().get(1)?.to_int(),
  }
}

// The kernel gives root the files of a process that isn't dumpable, as after it changes its user.
// It does the same with those of a thread that has exited.
fn is_undumpable(pid: Pid, status: Status) -> Bool {
  ask_a_thread(pid, thread => {
    found = file_details.metadata("/proc/{thread}/status", follow: false) catch e {
      fail ReadError.unreadable(e)
    }

    file = found else fail ReadError.restless(pid)
    if live_thread(pid) != thread { fail ReadError.restless(pid) }
    file.user != status.effective_user
  })
}

pub fn inspect(pid: Pid) -> Snapshot {
  start_time = read_start_time(pid)
  status = read_parsed(pid, "status", parse_status)
  if status.leader != pid { fail ReadError.is_thread(pid, status.leader) }

  dax_devices = classes.dax_devices(ask_a_thread(pid, thread => read_file(thread, "mountinfo")))
  map = read_map(pid, "smaps")
  regions = smaps.parse(map) catch e {
    fail ReadError.malformed(pid, "smaps, line {e.line_number}")
  }

  // If the process exits while its map is being read, the map just ends early.
  confirm_running(pid, start_time)
  Snapshot {
    pid,
    start_time,
    name: status.name,
    threads: status.threads,
    is_undumpable: is_undumpable(pid, status),
    regions,
    dax_devices,
  }
}

// The kernel's RLIM_INFINITY.
pub const unlimited = u64.max_value()

// What this program changes. `limit` is the soft limit on the size of a core file, in bytes.
pub data Settings { filter: Filter, limit: u64 }

data Limit { soft: u64, hard: u64 }

fn parse_limit(limits: Str, label: Str) -> Limit? {
  row = try smaps.field(limits.lines(), label)
  [soft, hard, ..] = row.words()
      .map(word => if word == "unlimited" { some(unlimited) } else { word.to_u64() })
    else return none
  Limit { soft: try soft, hard: try hard }
}

fn read_limit(pid: Pid, label: Str) -> Limit {
  read_parsed(pid, "limits", limits => parse_limit(limits, label))
}

fn parse_filter(text: Str) -> Filter? {
  bits = try text.trim().parse_digits(16)
  if bits < filter_count { Filter { bits: u16(bits) } } else { none }
}

pub fn read_settings(pid: Pid) -> Settings {
  filter = read_parsed(pid, "coredump_filter", parse_filter)
  Settings { filter, limit: read_limit(pid, "Max core file size").soft }
}

pub fn read_hard_limit(pid: Pid) -> u64 { read_limit(pid, "Max core file size").hard }

// Unlike the core size limit, this one counts a dump's holes.
pub fn read_file_size_limit(pid: Pid) -> u64 { read_limit(pid, "Max file size").soft }

// The largest dump that the process could write if we raised its soft limit. The limit on the size
// of any file cuts a dump short too.
pub fn read_ceiling(pid: Pid) -> u64 { min(read_hard_limit(pid), read_file_size_limit(pid)) }
