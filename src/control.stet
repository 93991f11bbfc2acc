// Changes another process's settings. Stet's file calls only read /proc, and it sets limits only on
// its own process, so each change is made by a standard tool.
import exec { any_argument }
import ./filter { Filter }
import ./process { Pid }

pub data Refused { reason: Text }

pub fn set_filter(pid: Pid, wanted: Filter) {
  thread = process.live_thread(pid) catch e { fail Refused { reason: e.message() } }
  file: Path = "/proc/{thread}/coredump_filter"
  run_tool("tee -- {any_argument(file)}", input: wanted.hex())
}

pub fn set_limit(pid: Pid, bytes: u64) {
  // With nothing after the colon, the hard limit stays as it is.
  soft = if bytes == process.unlimited { "unlimited:" } else { "{bytes}:" }
  run_tool("prlimit --pid {pid} --core={any_argument(soft)}")
}

fn run_tool(command: Command, input: Str = "") {
  start = exec.Start { input_permit: exec.any_input() }
  outcome = exec.run(command, start, timeout: 30s, input: input.bytes) catch e {
    fail Refused { reason: "{e}" }
  }

  if outcome.output_if_ok() is not none { return }
  complaint = outcome.error.utf8_lossy()
  fail Refused {
    reason: if complaint.is_blank() { "exit code {outcome.code()}" } else { "{complaint.trim()}" },
  }
}
