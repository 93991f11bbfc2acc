import printf
import ./estimate { Estimates }
import ./plan { Candidate }
import ./process { Pid, Settings }

// What's kept of a process once its regions have been added up.
pub data Measured { pid: Pid, name: Text, settings: Settings, ceiling: u64, estimates: Estimates }

pub fn Measured.of(pid: Pid) -> Measured {
  snapshot = process.inspect(pid)
  Measured {
    pid,
    name: printf.replace_control_chars(snapshot.name),
    settings: process.read_settings(pid),
    ceiling: process.read_ceiling(pid),
    estimates: Estimates.of(snapshot),
  }
}

pub fn Measured.candidate(self) -> Candidate {
  Candidate { estimates: @estimates, ceiling: @ceiling }
}
