// Gives every process its new settings, or else puts the old ones back.
import io
import ./control { Refused }
import ./measured { Measured }
import ./process { Pid, Settings }

pub data Trouble { pid: Pid, reason: Text }

// `unrestored` lists the processes that may not have their old settings back.
pub data Abandoned { cause: Trouble, unrestored: List<Trouble> }

// Keeps other runs from mixing their plans with ours, until the result is dropped. Every user can
// lock the folder itself, while a file in it would belong to whoever ran first.
pub fn wait_for_turn() -> io.Lock { io.lock("/run/lock/") }

// Returns the processes that have exited since they were measured. Workers come and go, and the
// others still fit without them.
pub fn change_all(processes: [Measured], chosen: [Settings]) -> List<Pid> {
  require chosen.size == processes.size

  var exited = List<Pid>()
  for at, measured in processes {
    change(measured, chosen[at]) catch e {
      if not measured.has_exited() {
        cause = Trouble { pid: measured.pid, reason: e.reason }
        fail Abandoned { cause, unrestored: restore(processes[..at + 1]) }
      }

      exited.push(measured.pid)
    }
  }

  exited
}

fn restore(processes: [Measured]) -> List<Trouble> {
  var unrestored = List<Trouble>()
  for measured in reverse processes {
    change(measured, measured.settings) catch e {
      if not measured.has_exited() {
        unrestored.push(Trouble { pid: measured.pid, reason: e.reason })
      }
    }
  }

  unrestored
}

fn change(measured: Measured, wanted: Settings) {
  current = current_settings(measured)

  // Between the two steps the process has the smaller filter, so a crash just then can't fill the
  // disk, or be cut short by a limit that was meant for less.
  is_growing = measured.estimates.under(wanted.filter) > measured.estimates.under(current.filter)
  if not is_growing and wanted.filter != current.filter {
    control.set_filter(measured.pid, wanted.filter)
  }

  if wanted.limit != current.limit { control.set_limit(measured.pid, wanted.limit) }
  if is_growing { control.set_filter(measured.pid, wanted.filter) }

  if current_settings(measured) != wanted {
    fail Refused { reason: "the settings didn't take effect" }
  }
}

fn current_settings(measured: Measured) -> Settings {
  {
    process.confirm_running(measured.pid, measured.start_time)
    process.read_settings(measured.pid)
  } catch e {
    fail Refused { reason: e.message() }
  }
}
