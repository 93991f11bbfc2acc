// Finds a thread through which a process can be read, however its threads come and go.
part of process

// Each try takes some microseconds, and most succeed even if no thread lives over a millisecond.
const most_reads = 1000

// How often one search for a live thread may list the threads.
const most_listings = 1000

// A thread's files turn unreadable, empty or odd as it exits, and so do the main thread's as
// another calls exec and takes its ID. So this asks a thread that's left whenever `ask` fails, or
// returns none to say that it should be tried again.
fn ask_a_thread<T>(pid: Pid, ask: fn(Pid) -> T? fails ReadError) -> T {
  var thread = pid, failure: ReadError? = none
  for _ in 0..most_reads {
    failure = none
    answer = ask(thread) catch e {
      failure = e
      none
    }

    if take answer is some(found) { return found }

    // A failure says nothing about the process if the thread that gave it has gone.
    asked = replace(edit thread, live_thread(pid))
    if thread != asked { failure = none }
  }

  fail (failure else ReadError.restless(pid))
}

// If the thread is reaped during a read, only a second one shows whether its ID went with it, or
// passed to a thread that called exec.
fn read_stat(pid: Pid) -> Stat {
  first = some(read_stat_once(pid)) catch _ { none }
  if first is some(stat) and stat.threads > 0 { stat } else { read_stat_once(pid) }
}

fn read_stat_once(pid: Pid) -> Stat {
  text = read_file(pid, "stat") catch :unreadable(io.Error { reason: :missing, .. }) {
    fail ReadError.not_running(pid)
  }

  parse_stat(text) else fail ReadError.malformed(pid, "stat")
}

// Returns a thread under which /proc shows the process's memory and filter. That's the main thread,
// unless it has exited and left others running.
//
// A listing can miss a thread that's born meanwhile. So the process has ended only if the kernel's
// own count of its threads is just those that were seen without memory, both before and after.
pub fn live_thread(pid: Pid) -> Pid {
  var ended = List<Pid>()
  for _ in 0..most_listings {
    main = read_stat(pid)
    if main.has_memory { return pid }
    if main.threads == 1 { fail ReadError.not_running(pid) }

    ended_before = replace(edit ended, [])
    for thread in list_threads(pid) {
      stat = read_stat(thread) catch :not_running(_) { continue }
      if stat.has_memory { return thread }
      ended.push(thread)
    }

    if ended == ended_before and 0 < ended.size == main.threads { fail ReadError.not_running(pid) }
  }

  fail ReadError.restless(pid)
}

// There are none if the main thread is reaped meanwhile.
fn list_threads(pid: Pid) -> List<Pid> {
  names = io.list_names("/proc/{pid}/task") catch e {
    if e.reason is :missing | :other { return [] }
    fail ReadError.unreadable(e)
  }

  names.map(name => parse_pid(name) else fail ReadError.malformed(pid, "task"))
}

// What a change of settings has to go through. It's different once that thread has ended, or the
// process has called exec, which starts the stack at a new random address.
pub data Foothold { thread: Pid, stack_start: u64 }

// Returns none if the process has exited, or can't be read.
pub fn find_foothold(pid: Pid) -> Foothold? {
  some(ask_a_thread(pid, thread => {
    stat = read_stat(thread)
    if not stat.has_memory { return none }
    Foothold { thread, stack_start: stat.stack_start }
  })) catch _ {
    none
  }
}

// A process that's ending loses its threads one by one, and the last can look just like threads
// that will run on. So if the main thread is gone, this gives the others up to two seconds to
// follow.
fn wait_for_dying_threads(pid: Pid) {
  for _ in 0..200 {
    thread = live_thread(pid) catch _ { return }
    if thread == pid or tasks.sleep(10ms) is not :woke { return }
  }
}
