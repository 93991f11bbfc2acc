import printf
import ./estimate { Estimates }
import ./plan { Candidate }
import ./process { Pid, Settings }

// What's kept of a process once its regions have been added up.
pub data Measured {
  pid: Pid,
  start_time: u64,
  name: Text,
  is_undumpable: Bool,
  settings: Settings,
  ceiling: u64,
  estimates: Estimates,
}

pub fn Measured.of(pid: Pid) -> Measured {
  claim if succeeds { result.estimates.is_monotonic() }

  snapshot = process.inspect(pid)
  Measured {
    pid,
    start_time: snapshot.start_time,
    name: printf.replace_control_chars(snapshot.name),
    is_undumpable: snapshot.is_undumpable,
    settings: process.read_settings(pid),
    ceiling: process.read_ceiling(pid),
    estimates: Estimates.of(snapshot),
  }
}

pub fn Measured.candidate(self) -> Candidate {
  Candidate { estimates: @estimates, ceiling: @ceiling }
}

pub fn Measured.has_exited(self) -> Bool {
  process.confirm_running(@pid, @start_time) catch e { return e is :not_running(_) }
  false
}
