// How `apply` changes the settings, and puts them back if a change fails or doesn't last.
import unix
import server/scenarios { CommandResult, becomes_true, run_command, start_command }
import ../machine { mib, unlimited }
import ../main { with_tool }
import ../report
import ./helpers {
  Listed, Mebibytes, WorkerId, all_settings, apply_command, shown_settings, untouched,
}

// Three workers take at most six changes, and six more to undo them.
type Faults = List<machine.Fault?> where it.size <= 12
type Call = Int where 0 <= it <= 5
type Events = List<(Call, WorkerId, machine.Event)> where it.size <= 4

test "apply narrows each filter before it raises the limit, and only once" with scenarios {
  with_tool(() => {
    for _ in 0..2 {
      expect run_command(apply_command).exit_code == 0
      expect all_settings() == [25, 35, 25].map(limit => (0x11, limit * mib))
      expect machine.tool_calls()
        == ["tee 11", "prlimit 11", "tee 12", "prlimit 12", "tee 13", "prlimit 13"]
    }
  })
}

test "apply raises the limit before it widens a filter" with scenarios {
  with_tool(() => {
    machine.write_filter(11, 0x1)
    expect run_command("apply --budget 1G 11").exit_code == 0
    expect machine.tool_calls() == ["prlimit 11", "tee 11"]
  })
}

test "whichever changes an exec spoils, they're made again" (spoiled: List<(Call, Bool)>)
    with scenarios {
  with_tool(() => {
    for (call, is_lost) in spoiled {
      machine.inject(call, if is_lost { :exec_loses_change } else { :exec_hides_process })
    }

    result = run_command(apply_command)
    expect result.exit_code == 0 and result.stderr == ""
    expect all_settings() == [25, 35, 25].map(limit => (0x11, limit * mib))
  })
}

test "a worker that exits is skipped, and so is a stranger with its ID" with scenarios {
  (call, fault) = each((2, machine.Fault.process_exits), (0, machine.Fault.next_pid_is_reused))
  with_tool(() => {
    machine.inject(call, fault)
    result = run_command(apply_command)
    expect result.exit_code == 0
    expect result.stderr == "corefit: warning: process 12 has exited meanwhile\n"
    expect all_settings() == [(0x11, 25 * mib), untouched, (0x11, 25 * mib)]
  })
}

test "a worker that exits after its change is skipped too" with scenarios {
  with_tool(() => {
    machine.schedule(5, 11, :exits)
    result = run_command(apply_command)
    expect result.exit_code == 0
    expect result.stderr == "corefit: warning: process 11 has exited meanwhile\n"
  })
}

test "whichever change fails, every process gets its old settings back" with scenarios {
  call = each(0..6)
  fault = each(machine.Fault.refuse, :fail_after_change, :do_nothing)
  with_tool(() => {
    machine.write_limits(12, soft: unlimited)
    machine.inject(call, fault)
    result = run_command(apply_command)
    expect result.exit_code == 3 and result.stdout == ""
    expect result.stderr.ends_with("every process has its old settings\n")
    expect all_settings() == [untouched, (0x33, unlimited), untouched]
  })
}

test "a tool that hangs is given up on, and the earlier changes are put back" with scenarios {
  with_tool(() => {
    machine.inject(3, :hang)
    expect start_command(apply_command).wait_for_exit(1m) == 3
    expect all_settings() == [untouched, untouched, untouched]
  })
}

test "a process that can't be restored is named, and the rest still are" with scenarios {
  with_tool(() => {
    machine.inject(4, :refuse)
    machine.inject(5, :refuse)
    expect run_command(apply_command) == CommandResult {
      exit_code: 3,
      stderr: "corefit: can't change process 13: not permitted\n  can't restore process 12: not permitted\n",
    }

    expect all_settings() == [untouched, (0x11, 35 * mib), untouched]
  })
}

test "a filter that was changed through a worker that has exited is put back too" with scenarios {
  with_tool(() => {
    machine.share_filter([11, 13])
    machine.schedule(2, 11, :exits)
    machine.inject(2, :refuse)
    result = run_command(apply_command)
    expect result.exit_code == 3 and result.stderr.ends_with("every process has its old settings\n")
    expect machine.settings_of(13) == untouched
  })
}

test "the first process that has lost its settings is named, and all are put back" with scenarios {
  with_tool(() => {
    machine.schedule(4, 12, each(machine.Event.resets_filter, :resets_limit))
    machine.schedule(5, 11, each(machine.Event.resets_filter, :resets_limit))
    expect run_command(apply_command) == CommandResult {
      exit_code: 3,
      stderr: "corefit: can't change process 11: its settings changed again after they were set, as when two processes share an address space\n  every process has its old settings\n",
    }

    expect all_settings() == [untouched, untouched, untouched]
  })
}

test "however many tools fail, each process has its plan, has its old settings or is named" (
  first_fault: u8,
  faults: Faults,
  is_widening: Bool,
) with scenarios {
  was = if is_widening { 0x1 } else { 0x33 }
  with_tool(() => {
    for pid in 11..=13 { machine.write_filter(pid, was) }
    for later, fault in faults {
      if fault is some(found) { machine.inject(Int(first_fault % 6) + later, found) }
    }

    running = start_command(apply_command)
    exit_code = running.wait_for_exit(10m)
    expect exit_code == 0 or exit_code == 3
    for (pid, limit) in [(11, 25), (12, 35), (13, 25)] {
      if machine.is_gone(pid) { continue }
      if exit_code == 0 {
        expect machine.settings_of(pid) == (0x11, limit * mib)
      } else {
        is_named = running.stderr().contains("can't restore process {pid}:")
        expect is_named or machine.settings_of(pid) == (was, 0)
      }
    }
  })
}

test "whatever else changes a setting, apply's table is true or nothing is changed" (
  sharers: Listed,
  events: Events,
  budget: Mebibytes,
) with scenarios {
  options = "--budget {budget + 61}M --crashes 3 11 12 13"
  with_tool(() => {
    machine.share_filter(sharers)
    for (call, pid, event) in events { machine.schedule(call, pid, event) }
    planned = run_command("plan {options}").stdout
    result = run_command("apply {options}")
    running = [11, 12, 13].filter(pid => not machine.is_gone(pid))
    if result.exit_code == 0 {
      expect result.stdout == planned
      for pid in running {
        (bits, limit) = machine.settings_of(pid)
        expect shown_settings(planned, pid) == "0x{bits.hex(3)} {report.size(limit)}"
      }
    } else {
      expect result.exit_code == 3 and result.stdout == ""
      for pid in running { expect machine.settings_of(pid) == untouched }

      // It takes an event, or two filters that can't both be set.
      filters = Set.of(sharers.map(pid => "{shown_settings(planned, pid).cut(' ').0}"))
      expect not events.is_empty() or filters.size > 1
    }
  })
}

test "two runs at once leave one whole plan" with scenarios {
  with_tool(() => {
    runs = [start_command(apply_command), start_command("apply --budget 1G 13 12 11")]
    for each in runs { expect each.wait_for_exit(1m) == 0 }
    expect all_settings() == [25, 35, 25].map(limit => (0x11, limit * mib))
      or all_settings().all(settings => settings == (0x13, 1024 * mib))
  })
}

test "no request to stop leaves a plan half applied, whenever it comes" with scenarios {
  signal = each(unix.SignalKind.int, :quit, :term, :hup)
  call = each(0..6)
  with_tool(() => {
    planned = run_command("plan {apply_command.trim_prefix("apply ")}").stdout
    machine.inject(call, :take_seconds)
    running = start_command(apply_command)
    expect becomes_true(1s, () => machine.tool_calls().size == call + 1)
    running.signal(signal)
    expect running.wait_for_exit(1m) == 0 and running.stdout() == planned
    expect all_settings() == [25, 35, 25].map(limit => (0x11, limit * mib))
  })
}
