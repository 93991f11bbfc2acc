// Parses the small files of /proc/PID. Each parser returns none for text that it can't understand.
part of process

fn parse_pid(text: Str) -> Pid? { Pid.of(try text.to_int()) }

// Kernel threads, zombies and threads that are exiting have no memory. `threads` counts those of
// the whole process, until each is reaped. It's 0 if this one was reaped as it was read.
data Stat { parent: Int, threads: Int, start_time: u64, has_memory: Bool, stack_start: u64 }

// Reads fields 4, 20, 22, 23 and 28. Field 2 is the name in parentheses, and may hold anything.
fn parse_stat(stat: Str) -> Stat? {
  (_, some(from_third)) = stat.cut_last(')') else return none
  parent = try from_third.words().get(4 - 3)
  threads = try from_third.words().get(20 - 3)
  start_time = try from_third.words().get(22 - 3)
  mapped_bytes = try from_third.words().get(23 - 3)
  stack_start = try from_third.words().get(28 - 3)
  Stat {
    parent: try parent.to_int(),
    threads: try threads.to_int(),
    start_time: try start_time.to_u64(),
    has_memory: (try mapped_bytes.to_u64()) > 0,
    stack_start: try stack_start.to_u64(),
  }
}

type ThreadCount = u32 where it > 0

data Status { name: Text, leader: Pid, threads: ThreadCount, effective_user: Int }

fn parse_status(status: Str) -> Status? {
  lines = status.lines()
  leader = try smaps.field(lines, "Tgid:")
  threads = try smaps.field(lines, "Threads:")
  users = try smaps.field(lines, "Uid:")
  Status {
    name: try smaps.field(lines, "Name:"),
    leader: try parse_pid(leader),
    threads: try ThreadCount.of(try threads.to_int()),
    effective_user: try users.words().get(1)?.to_int(),
  }
}

data Limit { soft: u64, hard: u64 }

fn parse_limit(limits: Str, label: Str) -> Limit? {
  row = try smaps.field(limits.lines(), label)
  [soft, hard, ..] = row.words()
      .map(word => if word == "unlimited" { some(unlimited) } else { word.to_u64() })
    else return none
  Limit { soft: try soft, hard: try hard }
}

fn parse_filter(text: Str) -> Filter? {
  bits = try text.trim().parse_digits(16)
  if bits < filter_count { Filter { bits: u16(bits) } } else { none }
}
