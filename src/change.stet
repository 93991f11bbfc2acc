// Changes the settings of one process.
import ./control { Refused }
import ./measured { Measured }
import ./process { Identity, Pid, Settings }

pub data Trouble { pid: Pid, reason: Text }

pub fn confirm_kept(measured: Measured, wanted: Settings) {
  claim succeeds
    == (last current_settings(asked) returned found and asked == measured and found == wanted)

  if current_settings(measured) != wanted {
    fail Refused {
      reason: "its settings changed again after they were set, as when two processes share an address space",
    }
  }
}

pub fn restore(processes: [Measured]) -> List<Trouble> {
  claim before set(measured, wanted) {
    processes.has(measured) and not measured.is_passed_over and wanted == measured.settings
  }

  claim every measured in processes {
    measured.is_passed_over or set(measured, measured.settings) called
  }

  // Each process has its old settings back, or has exited, or is named.
  claim every measured in processes {
    measured.is_passed_over
      or set(measured, measured.settings) returned _
      or Identity.has_exited(measured.identity()) returned true
      or any trouble in result { trouble.pid == measured.pid }
  }

  var unrestored = List<Trouble>()
  for measured in reverse processes {
    if measured.is_passed_over { continue }
    set(measured, measured.settings) catch e {
      if not measured.identity().has_exited() {
        unrestored.push(Trouble { pid: measured.pid, reason: e.reason })
      }
    }
  }

  unrestored
}

// Gives it as much of `planned` as its hard limit allows, which a new worker may lower at any time.
pub fn change_descendant(measured: Measured, planned: Settings, edit capped: List<Measured>) {
  // It's never asked to go over the hard limit that it was last seen to have.
  claim before set(asked, wanted) {
    asked == measured
      and measured.is_safe_with(wanted, planned)
      and last hard_limit(whose) returned hard
      and whose == measured
      and wanted.limit <= hard
  }

  claim if fails { capped == old capped }
  claim if succeeds {
    last hard_limit(whose) returned hard
      and whose == measured
      and if hard < planned.limit {
        capped == old capped + [Measured { ..measured, ceiling: hard }]
      } else {
        capped == old capped and set(measured, planned) returned _
      }
  }

  var hard = hard_limit(measured)
  while measured.fit_under(planned, hard) is some(wanted) {
    set(measured, wanted) catch e {
      hard = hard_limit(measured)
      if hard < wanted.limit { continue }
      fail e
    }

    break
  }

  if hard < planned.limit { capped.push(Measured { ..measured, ceiling: hard }) }
}

// Even threads that live for just a millisecond let about one try in two through.
const most_tries = 100

pub fn set(measured: Measured, wanted: Settings) {
  claim never uses programs except [control.set_filter, control.set_limit]

  // Only the wanted settings are written, and only after checking that the ID has the same owner.
  claim before control.set_filter(pid, filter) {
    pid == measured.pid
      and filter == wanted.filter
      and process.confirm_running(pid, measured.start_time) returned _
  }

  claim before control.set_limit(pid, bytes) {
    pid == measured.pid
      and bytes == wanted.limit
      and process.confirm_running(pid, measured.start_time) returned _
  }

  // It succeeds only if the wanted settings were read back, after the last write.
  claim if succeeds {
    last process.read_settings(pid) returned found and pid == measured.pid and found == wanted
  }

  claim if succeeds {
    after control.set_filter(_, _) returned _ { process.read_settings called }
  }

  claim if succeeds {
    after control.set_limit(_, _) returned _ { process.read_settings called }
  }

  // A try is spoiled if the process calls exec, or the thread that it goes through ends.
  var tries = 1
  loop {
    foothold = process.find_foothold(measured.pid)
    change_once(measured, wanted) catch e {
      if tries == most_tries or process.find_foothold(measured.pid) == foothold { fail e }
      tries += 1
      continue
    }

    return
  }
}

fn change_once(measured: Measured, wanted: Settings) {
  current = current_settings(measured)

  // Between the two steps the process has the smaller filter, so a crash just then can't fill the
  // disk, or be cut short by a limit that was meant for less.
  is_growing = measured.estimates.under(wanted.filter) > measured.estimates.under(current.filter)
  if not is_growing and wanted.filter != current.filter {
    control.set_filter(measured.pid, wanted.filter)
  }

  if wanted.limit != current.limit { control.set_limit(measured.pid, wanted.limit) }
  if is_growing { control.set_filter(measured.pid, wanted.filter) }

  if current_settings(measured) != wanted {
    fail Refused { reason: "the settings didn't take effect" }
  }
}

pub fn current_settings(measured: Measured) -> Settings {
  claim if succeeds {
    last process.read_settings(pid) returned found and pid == measured.pid and found == result
  }

  {
    process.confirm_running(measured.pid, measured.start_time)
    process.read_settings(measured.pid)
  } catch e {
    fail Refused { reason: e.message() }
  }
}

pub fn hard_limit(measured: Measured) -> u64 {
  {
    process.confirm_running(measured.pid, measured.start_time)
    process.read_hard_limit(measured.pid)
  } catch e {
    fail Refused { reason: e.message() }
  }
}
