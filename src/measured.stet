import printf
import ./estimate { Estimates }
import ./process { Pid, Settings }

// What's kept of a process once its regions have been added up.
pub data Measured { pid: Pid, name: Text, settings: Settings, estimates: Estimates }

pub fn Measured.of(pid: Pid) -> Measured {
  snapshot = process.inspect(pid)
  Measured {
    pid,
    name: printf.replace_control_chars(snapshot.name),
    settings: process.read_settings(pid),
    estimates: Estimates.of(snapshot),
  }
}
