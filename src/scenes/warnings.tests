// The warnings about what could still spoil a dump.
import server/scenarios { main_host, run_command, start_command, wait, write_file }
import ../machine { mib }
import ../main { with_tool }
import ./helpers { FewCrashes, add_server, crashes_warning, dump_of, holes_warning }

fn undumpable_warning(pid: Int) -> Text {
  "corefit: warning: process {pid} is marked as not dumpable, so it may leave no dump (see fs.suid_dumpable)\n"
}

fn read_only_warning(kind: Str, example: Str) -> Text {
  "corefit: warning: shared memory that was opened read-only is dumped only as {kind}, so some is left out, such as {example}\n"
}

test "warns of what could still spoil a dump" with scenarios {
  with_tool(() => {
    write_file("/proc/sys/kernel/core_pattern", "|/bin/collect %p\n")
    write_file("/proc/11/status", "Name:\tdb\nTgid:\t11\nUid:\t0\t26\nThreads:\t1\n")
    result = run_command("plan --budget 1G --crashes 2 11")
    expect result.exit_code == 0
    expect result.stderr.lines().map(line => line.trim_prefix("corefit: warning: ")) == [
      "kernel.core_pattern hands dumps to a program, so size limits hold only if it honors them",
      "--crashes is 2, but the budget is shared only among the 1 listed",
      "process 11 is marked as not dumpable, so it may leave no dump (see fs.suid_dumpable)",
    ]
  })
}

test "warns of each process that isn't dumpable, and of no other" with scenarios {
  changed = [11, 12, 13].filter(_ => each(false, true))
  with_tool(() => {
    for pid in changed {
      write_file("/proc/{pid}/status", "Name:\tdb\nTgid:\t{pid}\nUid:\t26\t26\nThreads:\t1\n")
    }

    result = run_command("plan --budget 1G 11 12 13")
    expect result.exit_code == 0
    expect result.stderr == changed.map(pid => undumpable_warning(pid)).join("")
  })
}

test "watch doesn't call the workers that outlive their server listed" with scenarios {
  with_tool(() => {
    add_server()
    watching = start_command("watch --budget 1G --crashes 4 20")
    wait(2500ms)
    machine.exit(20)
    wait(5s)
    expect watching.stderr() == crashes_warning(4, "2 still running")
  })
}

test "the warning about --crashes is true of the processes that share the budget" (
  crashes: FewCrashes,
  has_exited: [Bool; 3],
) with scenarios {
  running = [20, 21, 22].filter(pid => not has_exited[pid - 20])
  options = "--budget 1G --crashes {crashes}"
  with_tool(() => {
    add_server()
    watching = start_command("watch {options} 20")
    wait(2500ms)
    for pid in 20..=22 {
      if not running.has(pid) { machine.exit(pid) }
    }

    wait(5s)
    is_short = 0 < running.size < crashes
    expect watching.stderr()
      == if is_short and not running.has(20) {
        crashes_warning(crashes, "{running.size} still running")
      } else {
        ""
      }

    if not is_short { return }
    listed = running.map(pid => "{pid}").join(" ")
    expect run_command("plan {options} {listed}").stderr
      == crashes_warning(crashes, "{running.size} listed")
    expect run_command("plan --children {options} {listed}").stderr == ""
  })
}

test "the warning of holes is for the longest dumps, which needn't be the largest" with scenarios {
  command = each("plan", "apply")
  with_tool(() => {
    machine.reserve(11, 1000 * mib)
    machine.reserve(13, 500 * mib)
    for (options, longest) in [
      ("--budget 1000M --rank elf-headers", "1010.0 MiB"),
      ("--budget 1000M --rank shared-anon", "1.1 GiB"),
      ("--budget 1020M --rank elf-headers --headroom 12M", "1022.0 MiB"),
      ("--budget 1G --rank elf-headers --crashes 2", "1.5 GiB"),
    ] {
      result = run_command("{command} {options} 11 12 13")
      expect result.exit_code == 0 and result.stderr == holes_warning(longest)
    }

    exact = 1530 * mib + 2 * (16384 + 4096)
    rest = "--rank elf-headers --crashes 2 11 12 13"
    expect run_command("{command} --budget {exact} {rest}").stderr == ""
    expect run_command("{command} --budget {exact - 1} {rest}").stderr == holes_warning("1.5 GiB")
  })
}

test "holes are held to the budget that --disk leaves, and not to a refusal" with scenarios {
  with_tool(() => {
    machine.reserve(11, 100 * mib)
    main_host().edit_disk(disk => { disk.free_bytes = 50 * mib })
    expect run_command("plan --budget 1G --disk . 11").stderr.ends_with(holes_warning("110.0 MiB"))
    refused = run_command("plan --budget 1M 11")
    expect refused.exit_code == 1 and not refused.stderr.contains("holes")
  })
}

test "warns if reserved space could take a dump past the limit on any file" with scenarios {
  with_tool(() => {
    longest = dump_of(11, 0x13) + 200 * mib
    machine.reserve(11, 200 * mib)
    machine.write_limits(11, soft: 0, hard: 120 * mib, file_size: longest)
    expect run_command("plan --budget 1G 12 11").stderr == ""

    machine.write_limits(11, soft: 0, file_size: longest - 1)
    result = run_command("plan --budget 1G 12 11")
    expect result.exit_code == 0
    expect result.stderr
      == "corefit: warning: the dump of process 11 may be cut short, since reserved space could make it 310.0 MiB long, and its file size limit is 310.0 MiB\n"
  })
}

test "one warning names the largest ranked cache that's left out for being read-only"
    with scenarios {
  with_tool(() => {
    machine.attach_read_only(11, 5 * mib)
    machine.attach_read_only(12, 500 * mib)
    machine.attach_read_only(12, 900 * mib, flags: "dd")
    machine.attach_read_only(13, 8 * mib, flags: "ht")
    for (options, warning) in [
      ("--budget 1G", read_only_warning("private-file", "500.0 MiB in process 12")),
      ("--budget 1G --rank shared-anon,private-file", ""),
      (
        "--budget 200M --rank shared-anon,private-file",
        read_only_warning("private-file", "500.0 MiB in process 12"),
      ),
      (
        "--budget 1G --rank shared-huge",
        read_only_warning("private-huge", "8.0 MiB in process 13"),
      ),
      ("--budget 1G --rank shared-file", ""),
    ] {
      result = run_command("plan {options} 11 12 13")
      expect result.exit_code == 0 and result.stderr == warning
    }
  })
}
