// A simulated /proc, for the tests that run main.
import io
import tasks
import server/scenarios { main_host, read_file }
import ./smaps

pub const mib = 1 << 20

// The scenario's own write_file logs a line, which would end up among a fake tool's errors.
fn write_file(path: Str, text: Str) {
  main_host().edit_disk(disk => { disk.files[path] = text.bytes })
}

fn region(start: Int, size: Int, backing: Str, flags: Str) -> Text {
  """
    {start.hex(8)}-{(start + size).hex(8)} rw-p 00000000 {backing}
    KernelPageSize: 4 kB
    Anonymous: 0 kB
    Swap: 0 kB
    VmFlags: {flags}

    """
}

// What has become of the process that add_worker started. If it's replaced, it has exited and a
// younger one has its ID.
table Life | start_time: Int | mapped_bytes: Int {
  running  | 777             | 4096
  exited   | 777             | 0
  replaced | 999             | 4096
}

fn write_stat(pid: Int, life: Life = :running) {
  parent = read_file("parent-{pid}") else "0"
  stack = read_file("stack-{pid}") else "0"
  from_start_time = "{life.start_time} {life.mapped_bytes} 9 0 0 0 {stack}"
  write_file("life-{pid}", life.name)
  write_file(
    "/proc/{pid}/stat",
    "{pid} (db) 1) S {parent}{" 0".repeat(15)} 1 0 {from_start_time}\n",
  )
}

// Leaves a zombie.
pub fn exit(pid: Int) { write_stat(pid, :exited) }

// Ends a process, and gives its ID to a stranger with the same memory and settings.
pub fn reuse_id(pid: Int) { write_stat(pid, :replaced) }

// Whether the process that add_worker started has exited, even if another has its ID.
pub fn is_gone(pid: Int) -> Bool { Life.from_name(read_file("life-{pid}") else "") != :running }

pub fn set_parent(pid: Int, parent: Int) {
  write_file("parent-{pid}", "{parent}")
  write_stat(pid)
}

// Stands for a limit that /proc shows as "unlimited".
pub const unlimited = 1 << 60

fn limit_text(bytes: Int) -> Text {
  if bytes == unlimited { "unlimited" } else { "{bytes}" }
}

fn parse_limit(text: Str) -> Int {
  if text == "unlimited" { return unlimited }
  text.to_int() else panic("{text} isn't a limit")
}

pub fn write_limits(pid: Int, soft: Int, hard: Int = unlimited, file_size: Int = unlimited) {
  write_file(
    "/proc/{pid}/limits",
    """
      Limit               Soft Limit  Hard Limit  Units
      Max file size       {limit_text(file_size)}  unlimited  bytes
      Max core file size  {limit_text(soft)}  {limit_text(hard)}  bytes
      """,
  )
}

// The soft and the hard limit in one row of a process's limits.
fn read_limits(pid: Int, label: Str) -> (Int, Int) {
  limits = read_file("/proc/{pid}/limits") else panic("no such process")
  row = smaps.field(limits.lines(), label) else panic("no {label}")
  words = row.words().list()
  (parse_limit(words[0]), parse_limit(words[1]))
}

// Adds a process with 1 MiB of code, a heap and a shared cache.
pub fn add_worker(pid: Int, heap: Int, cache: Int) {
  write_stat(pid)
  write_limits(pid, soft: 0)
  write_file("/proc/{pid}/coredump_filter", "00000033\n")
  write_file("/proc/{pid}/status", "Name:\tdb\nTgid:\t{pid}\nUid:\t0\t0\t0\t0\nThreads:\t1\n")
  write_file("/proc/{pid}/mountinfo", "21 1 254:0 / / rw - ext4 /dev/vda rw\n")
  write_file("/proc/{pid}/maps", "a map\n")
  write_map(pid, heap, cache)
}

pub fn write_map(pid: Int, heap: Int, cache: Int) {
  write_file(
    "/proc/{pid}/smaps",
    region(mib, mib, "fe:00 12 /bin/db", "rd ex")
      + region(1 << 30, heap, "00:00 0 [heap]", "rd wr ac")
      + region(1 << 40, cache, "00:01 3 /dev/zero (deleted)", "rd wr sh"),
  )
}

// Adds a child with its parent's memory and settings.
pub fn fork(parent: Int, child: Int) {
  add_worker(child, heap: mib, cache: mib)
  set_parent(child, parent)
  for name in ["limits", "coredump_filter", "smaps"] {
    write_file("/proc/{child}/{name}", read_file("/proc/{parent}/{name}") else panic("no parent"))
  }
}

// Puts it well above all the others.
fn add_region(pid: Int, size: Int, backing: Str, flags: Str) {
  map = read_file("/proc/{pid}/smaps") else panic("no such process")
  write_file("/proc/{pid}/smaps", map + region(map.count("VmFlags") << 47, size, backing, flags))
}

// Gives a process one more region of class reserved.
pub fn reserve(pid: Int, size: Int) { add_region(pid, size, "00:00 0", "mr mw me nr") }

// Gives a process a System V segment that it attached read-only.
pub fn attach_read_only(pid: Int, size: Int, flags: Str = "") {
  add_region(pid, size, "00:01 0 /SYSV00000000 (deleted)", "rd mr me ms {flags}")
}

// A process's filter and soft limit.
pub fn settings_of(pid: Int) -> (Int, Int) {
  filter = read_file("/proc/{pid}/coredump_filter") else panic("no such process")
  bits = filter.trim().parse_digits(16) else panic("no filter")
  (bits, read_limits(pid, "Max core file size").0)
}

// The tools that have run, as in "tee 11".
pub fn tool_calls() -> List<Text> { (read_file("calls") else "").lines().map(line => "{line}") }

pub type Fault =
  | refuse
  | fail_after_change
  | do_nothing
  | take_seconds
  | hang
  | process_exits
  | next_pid_is_reused
  | exec_hides_process
  | exec_loses_change

// Makes one run of a tool go wrong. The first run is number 0.
pub fn inject(call: Int, fault: Fault) { write_file("fault-{call}", fault.name) }

// Gives these processes one filter between them, as if they shared an address space.
pub fn share_filter(pids: [Int]) {
  for pid in pids {
    write_file("sharers-{pid}", pids.map(each => "{each}").join(" "))
  }
}

// What a process may do by itself, whichever process a tool is changing.
pub type Event = resets_filter | resets_limit | exits

// Has it happen as one run of a tool starts.
pub fn schedule(call: Int, pid: Int, event: Event) { write_file("event-{call}-{pid}", event.name) }

// Has `parent` start process 100 + `call` as one run of a tool starts.
pub fn schedule_fork(call: Int, parent: Int) { write_file("fork-{call}", "{parent}") }

// Has `pid` set its own core limits as one run of a tool starts, after any fork.
pub fn schedule_limits(call: Int, pid: Int, soft: Int, hard: Int) {
  write_file("limits-{call}", "{pid} {soft} {hard}")
}

fn play_events(call: Int) {
  if read_file("fork-{call}")?.to_int() is some(parent) { fork(parent, 100 + call) }
  if (read_file("limits-{call}") else "").words().filter_map(word => word.to_int())
      is [pid, soft, hard] {
    write_limits(pid, soft, hard)
  }

  for pid in 11..=13 {
    event = Event.from_name(read_file("event-{call}-{pid}") else "") else continue
    match event {
      :resets_filter => write_filter(pid, 0x33)
      :resets_limit => write_limits(pid, soft: 0)
      :exits => exit(pid)
    }
  }
}

pub fn write_filter(pid: Int, bits: Int) {
  for sharer in (read_file("sharers-{pid}") else "{pid}").words() {
    write_file("/proc/{sharer}/coredump_filter", "{bits.hex(8)}\n")
  }
}

// Plays `tee -- /proc/PID/coredump_filter` and `prlimit --pid PID --core=SOFT:`.
pub fn run_tool(name: Str) -> u8 {
  arguments = Env.args().map(argument => "{argument}")
  digits = arguments[1].trim_prefix("/proc/").trim_suffix("/coredump_filter")
  pid = digits.to_int() else panic("no process ID in {arguments[1]}")
  fault = Fault.from_name(read_file("fault-{tool_calls().size}") else "")
  play_events(tool_calls().size)
  write_file("calls", (tool_calls() + ["{name} {pid}"]).join("\n"))
  if fault == :process_exits { exit(pid) }
  if fault == :next_pid_is_reused { reuse_id(pid + 1) }
  if fault == :take_seconds { _ = tasks.sleep(5s) }
  if fault == :hang { _ = tasks.sleep(1h) }
  if fault == :exec_hides_process or fault == :exec_loses_change {
    write_file("stack-{pid}", "{tool_calls().size}")
    write_stat(pid)
  }

  if fault == :do_nothing or fault == :exec_loses_change { return 0 }
  if fault == :exec_hides_process { return io.report(1, "No such process") }
  if fault == :refuse or fault == :process_exits { return io.report(1, "not permitted") }

  if name == "tee" {
    input = io.read_stdin() catch _ { panic("no input") }
    bits = input.strip_prefix("0x")?.parse_digits(16) else panic("not hexadecimal")
    write_filter(pid, bits)
  } else {
    soft = parse_limit(arguments[2].trim_prefix("--core=").trim_suffix(":"))
    hard = read_limits(pid, "Max core file size").1
    if soft > hard {
      return io.report(1, "the soft limit CORE cannot exceed the hard limit")
    }

    write_limits(pid, soft, hard, file_size: read_limits(pid, "Max file size").0)
  }

  if fault == :fail_after_change { 1 } else { 0 }
}
