// Workers that are born, or lower their own hard limits, while the settings are being changed.
import server/scenarios { CommandResult, run_command }
import ../machine { mib, unlimited }
import ../main { with_tool }
import ./helpers { Amount, add_server, family_command, rows, untouched }

const late_command = "apply --children --budget 1G --max-limit 40M --rank shared-anon 20"

type LateCall = Int where 0 <= it <= 6

// What a worker with 11 MiB of heap and a cache of 10 MiB is owed, if its plan has 40 MiB.
fn settings_under(hard: Int) -> (Int, Int)? {
  limit = min(hard / 4096 * 4096, 40 * mib)
  if limit < 11 * mib + 16384 { return none }
  (if limit < 21 * mib + 16384 { 0x1 } else { 0x3 }, limit)
}

test "children that are born during apply get the server's settings, and no row" with scenarios {
  with_tool(() => {
    // Process 100 has the old settings, 101 half of the new, and 102 the old ones from 100.
    for call, parent in [11, 11, 100, 11] { machine.schedule_fork(call, parent) }
    machine.schedule_fork(4, 12)
    result = run_command(family_command)
    expect result.exit_code == 0 and result.stderr == "" and rows(result.stdout) == [11]
    for pid in 100..=103 { expect machine.settings_of(pid) == (0x1, 1024 * mib) }
    expect machine.settings_of(104) == untouched
  })
}

test "without --children, a child that's born during apply is left alone" with scenarios {
  is_refused = each(false, true)
  with_tool(() => {
    machine.schedule_fork(1, 11)
    if is_refused { machine.inject(1, :refuse) }
    expect run_command("apply --budget 1G --rank= 11").exit_code == if is_refused { 3 } else { 0 }
    expect machine.settings_of(101) == (0x1, 0)
  })
}

test "a late child that exits is skipped silently" with scenarios {
  with_tool(() => {
    machine.schedule_fork(0, 11)
    machine.inject(2, :process_exits)
    result = run_command(family_command)
    expect result.exit_code == 0 and result.stderr == "" and machine.is_gone(100)
  })
}

test "a late worker gets as much of its server's plan as its hard limit allows" (
  hard_limits: [Amount; 2],
  is_soft_zero: Bool,
) with scenarios {
  with_tool(() => {
    machine.add_worker(20, heap: 11 * mib, cache: 10 * mib)

    // Worker 100 is born with the old settings, and 101 with the new filter.
    for call, hard in hard_limits {
      machine.schedule_fork(call, 20)
      machine.schedule_limits(
        call,
        100 + call,
        if is_soft_zero { 0 } else { hard.bytes() },
        hard.bytes(),
      )
    }

    result = run_command(late_command)
    expect result.exit_code == 0 and rows(result.stdout) == [20]
    expect machine.settings_of(20) == (0x3, 40 * mib)
    for call, hard in hard_limits {
      owed = settings_under(hard.bytes())
      own = ([0x33, 0x3][call], if is_soft_zero { 0 } else { hard.bytes() })
      expect machine.settings_of(100 + call) == (owed else own)
      expect result.stderr.contains("process {100 + call} keeps its settings") == (owed is none)
    }
  })
}

test "whenever a worker lowers its hard limit, the plan stands and its table is true" (
  call: LateCall,
  is_late: Bool,
  hard: Amount,
) with scenarios {
  // The tools change the server, then worker 21, and then 100 and 101.
  (pid, last_call) = if is_late { (100, 5) } else { (21, 3) }
  lowered = min(hard.bytes(), 40 * mib - 1)
  with_tool(() => {
    machine.add_worker(20, heap: 11 * mib, cache: 10 * mib)
    machine.fork(20, 21)
    for birth in [0, 1] { machine.schedule_fork(birth, 20) }
    machine.schedule_limits(call, pid, soft: 0, hard: lowered)
    result = run_command(late_command)
    expect result.exit_code == 0 and rows(result.stdout) == [20, 21].filter(each => each != pid)
    for other in [20, 21, 100, 101] {
      if other != pid { expect machine.settings_of(other) == (0x3, 40 * mib) }
    }

    if call > last_call { return }
    owed = settings_under(lowered)
    expect result.stderr.contains("process {pid} keeps its settings") == (owed is none)
    if owed is some(settings) { expect machine.settings_of(pid) == settings }
  })
}

test "a listed process that lowers its hard limit meanwhile is a failed change" with scenarios {
  with_tool(() => {
    add_server()
    machine.schedule_limits(each(0..6), 21, soft: 0, hard: 32 * mib)
    expect run_command("{late_command} 21").exit_code == 3
    for pid in 20..=22 { expect machine.settings_of(pid) == untouched }
  })
}

test "whichever change fails, no child keeps the plan, whenever it was born" with scenarios {
  (call, blamed) = each((0, 11), (1, 11), (2, 20), (3, 20), (4, 100), (5, 100), (6, 101))
  fault = each(machine.Fault.refuse, :fail_after_change, :do_nothing)
  with_tool(() => {
    machine.fork(11, 20)
    for birth in 0..100 {
      machine.schedule_fork(birth, if birth % 4 == 3 { 20 } else { 11 })
    }

    machine.inject(call, fault)
    result = run_command(family_command)
    expect result.exit_code == 3 and result.stdout == ""
    expect result.stderr.starts_with("corefit: can't change process {blamed}:")
    expect result.stderr.ends_with("every process has its old settings\n")
    for pid in [11, 20] { expect machine.settings_of(pid) == untouched }
    for birth, _ in machine.tool_calls() { expect machine.settings_of(100 + birth) == untouched }
  })
}

test "a late child that can't be restored is named" with scenarios {
  with_tool(() => {
    machine.schedule_fork(1, 11)
    for call in [1, 3] { machine.inject(call, :refuse) }
    expect run_command(family_command) == CommandResult {
      exit_code: 3,
      stderr: "corefit: can't change process 11: not permitted\n  can't restore process 101: not permitted\n",
    }
  })
}

test "an undo keeps within a late worker's hard limit, and reaches its children" with scenarios {
  with_tool(() => {
    machine.add_worker(20, heap: 11 * mib, cache: 10 * mib)
    machine.fork(20, 21)
    machine.write_limits(20, soft: unlimited)

    // Worker 100 gets 0x001 and 20 MiB, and starts 106. Then the change to 102 fails.
    for (call, parent) in [(0, 20), (2, 20), (3, 20), (6, 100)] {
      machine.schedule_fork(call, parent)
    }

    machine.schedule_limits(0, 100, soft: 0, hard: 20 * mib)
    machine.schedule_limits(2, 102, soft: 0, hard: 50 * mib)
    machine.schedule_limits(3, 103, soft: 40 * mib, hard: 50 * mib)
    machine.inject(6, :refuse)
    result = run_command(late_command)
    expect result.stderr
      == "corefit: can't change process 102: not permitted\n  every process has its old settings\n"
    for pid in [21, 100, 102, 106] { expect machine.settings_of(pid) == untouched }
    expect machine.settings_of(103) == (0x33, 50 * mib)
  })
}
