// These tests run the real main on a simulated machine. This file has those of the command line,
// and scenes/ has a file for each other subject.
import server/scenarios { run_command, write_file }
import ./machine { mib }
import ./scenes/helpers { refusal }

// Three workers, with heaps of different sizes, share a cache of 100 MiB.
pub fn with_tool(scene: fn()) {
  scenarios.run(main, autostart: false, other_programs: machine.run_tool, () => {
    write_file("/run/lock/another-program", "")
    write_file("/proc/sys/kernel/core_pattern", "core.%p\n")
    write_file("/proc/sys/kernel/core_uses_pid", "0\n")
    machine.add_worker(11, heap: 10 * mib, cache: 100 * mib)
    machine.add_worker(12, heap: 30 * mib, cache: 100 * mib)
    machine.add_worker(13, heap: 20 * mib, cache: 100 * mib)
    scene()
  })
}

test "a goal that makes no sense is refused" with scenarios {
  with_tool(() => {
    for arguments in [
      "11",
      "--budget 1G",
      "--budget lots 11",
      "--budget 1G --crashes 0 11",
      "--budget 1G --rank heap 11",
      "--budget 1G 0",
    ] {
      expect run_command("plan {arguments}").exit_code == 2
    }
  })
}

test "only kinds can be ranked, and not classes" with scenarios {
  (ranking, complaint) = each(
    ("unlinked-file", "--rank"),
    ("shared-file,reserved", "--rank"),
    ("shared-file,shared-anon", "running"),
  )
  with_tool(() => {
    result = run_command("plan --budget 1G --rank {ranking} 2147483647")
    expect result.exit_code == 2 and result.stdout == "" and result.stderr.contains(complaint)
  })
}

test "--max-limit takes a size, which is checked before any process is looked at" with scenarios {
  (arguments, complaint) = each(
    ("plan --budget 1G --max-limit 64M", "running"),
    ("watch --budget 100G --crashes 3 --max-limit 1.5G --every 1", "running"),
    ("apply --budget 1G --max-limit lots", "size"),
    ("apply --budget 1G --max-limit=", "size"),
    ("apply --budget 1G --max-limit=-1", "size"),
  )
  with_tool(() => {
    result = run_command("{arguments} 2147483647")
    expect result.exit_code == 2 and result.stdout == "" and result.stderr.contains(complaint)
  })
}

test "watch refuses what apply does, and a pause that's out of range" with scenarios {
  (options, complaint) = each(
    ("", "running"),
    ("--children --every 3600 --crashes 4 --rank shared-anon --headroom 64M", "running"),
    ("--every 0", "--every"),
    ("--every 3601", "--every"),
    ("--every 1.5", "--every"),
  )
  with_tool(() => {
    result = run_command("watch --budget 1G {options} 2147483647")
    expect result.exit_code == 2 and result.stdout == "" and result.stderr.contains(complaint)
  })
}

test "an option that's given twice is refused, before any process is looked at" with scenarios {
  (arguments, option) = each(
    ("plan --budget 1G --rank shared-anon --rank shared-file 2147483647", "--rank"),
    ("apply --rank=shared-anon --budget 1G 2147483647 --rank=", "--rank"),
    ("apply --budget 1M --budget 1G 2147483647", "--budget"),
    ("plan --budget 1G --crashes 2 --crashes=2 2147483647", "--crashes"),
    ("apply --budget 1G --headroom 0 --headroom 0 11", "--headroom"),
    ("apply --budget 1G --disk . 11 --disk .", "--disk"),
    ("apply --budget 1G --max-limit 64M --max-limit 64M 2147483647", "--max-limit"),
    ("apply --children --budget 1G --children 11", "--children"),
    ("watch --budget 1G --every 5 --every 5 2147483647", "--every"),
  )
  with_tool(() => {
    result = run_command(arguments)
    expect result.exit_code == 2 and result.stdout == ""
    expect result.stderr.contains("{option} was given twice")
    expect machine.tool_calls() == []
  })
}

test "a kind, a process and --all-filters may be repeated" with scenarios {
  with_tool(() => {
    expect run_command("plan --budget 1G --rank shared-anon,shared-anon 2147483647 2147483647")
      == refusal("process 2147483647 isn't running, or has no memory of its own")
    expect run_command("plan --budget 1G --rank shared-anon,shared-anon 11 11")
      == run_command("plan --budget 1G --rank shared-anon 11")
    expect run_command("estimate --all-filters --all-filters 11")
      == run_command("estimate --all-filters 11")
  })
}

test "a mistake in the options is reported before a missing process, and that before a missing disk"
    with scenarios {
  (arguments, complaint) = each(
    ("plan --budget 65P", "size"),
    ("plan --budget 1G --rank shared-anon,", "--rank"),
    ("apply --budget 1G --every 5", "--every"),
    ("watch --budget 1G --children --children", "twice"),
    ("plan --budget 1G --disk nowhere", "running"),
  )
  with_tool(() => {
    result = run_command("{arguments} 2147483647")
    expect result.exit_code == 2 and result.stdout == "" and result.stderr.contains(complaint)
  })
}
