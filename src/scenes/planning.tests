// What a plan keeps, and the limits that it sets, for a budget, a ranking and headroom.
import server/scenarios { main_host, run_command }
import ../machine { mib }
import ../main { with_tool }
import ./helpers {
  FewCrashes, Listed, Mebibytes, all_settings, apply_command, dump_of, holes_warning, largest,
  refusal, untouched,
}

type Headroom = Int where 0 <= it <= 64 << 20

test "plan keeps the cache where it fits, and shares the spare room" with scenarios {
  with_tool(() => {
    result = run_command("plan --budget 160M --crashes 2 --rank shared-anon,private-file 11 12 13")
    expect result.stdout.lines() == [
      "PID  NAME  FILTER       DUMP      LIMIT  KEEPS                                  LEAVES OUT",
      " 11  db    0x007   111.0 MiB  120.0 MiB  private-anon,shared-anon,private-file  -",
      " 12  db    0x005    31.0 MiB   40.0 MiB  private-anon,private-file              shared-anon",
      " 13  db    0x005    21.0 MiB   40.0 MiB  private-anon,private-file              shared-anon",
      "Worst case for 2 crashes: 142.0 MiB of 160.0 MiB.",
    ]
  })
}

test "a cache that fits only once goes to the process that's listed first" with scenarios {
  (listed, first) = each(("13 11 12", 13), ("12 13 12 11", 12), ("11 13 12 11", 11))
  with_tool(() => {
    expect run_command("apply --budget 170M --crashes 3 {listed}").exit_code == 0
    for pid in 11..=13 {
      expect machine.settings_of(pid).0 == if pid == first { 0x13 } else { 0x11 }
    }
  })
}

test "an empty ranking keeps only stacks and heap" with scenarios {
  with_tool(() => {
    expect run_command("apply --budget 1G --rank= 11").exit_code == 0
    expect machine.settings_of(11) == (0x1, 1024 * mib)
  })
}

test "a limit stays within the hard core limit and the limit on any file" with scenarios {
  with_tool(() => {
    machine.write_limits(11, soft: 0, hard: 50 * mib, file_size: 60 * mib)
    machine.write_limits(12, soft: 0, hard: 200 * mib, file_size: 40 * mib)
    expect run_command("apply --budget 1G 11 12 13").exit_code == 0
    expect all_settings() == [(0x11, 50 * mib), (0x11, 40 * mib), (0x13, 1024 * mib)]
  })
}

test "a limit is whole pages, even under a hard limit that isn't" (spare: u16, is_core: Bool)
    with scenarios {
  most = dump_of(11, 0x1) + spare
  with_tool(() => {
    if is_core {
      machine.write_limits(11, soft: 0, hard: most)
    } else {
      machine.write_limits(11, soft: 0, file_size: most)
    }

    expect run_command("apply --budget 1G --rank= 11").exit_code == 0
    expect machine.settings_of(11) == (0x1, dump_of(11, 0x1) + spare - spare % 4096)
  })
}

test "--disk lowers the budget, and never raises it" with scenarios {
  with_tool(() => {
    main_host().edit_disk(disk => { disk.free_bytes = 50 * mib })
    expect run_command("plan --budget 1G --disk . 11").stdout.ends_with(" of 50.0 MiB.\n")
    expect run_command("plan --budget 20M --disk . 11").stdout.ends_with(" of 20.0 MiB.\n")
    expect run_command("plan --budget 1G --disk nowhere 11")
      == refusal("nowhere: no such file or folder")
  })
}

test "headroom comes before any ranked kind" with scenarios {
  with_tool(() => {
    expect run_command("plan --budget 120M 11").stdout.contains("0x013")
    expect run_command("plan --budget 120M --headroom 10M 11").stdout.contains("0x011")
    expect run_command("plan --budget 120M --headroom 110M 11").exit_code == 1
    expect run_command("plan --budget 120M --headroom 64P 11")
      == refusal("the dumps and their headroom add up to over 64 PiB")
  })
}

test "headroom is rounded up to whole pages" with scenarios {
  (headroom, rounded) = each((3072, 4096), (1, 4096), (4096, 4096), (4097, 8192))
  needed = dump_of(11, 0x1) + rounded
  command = "apply --rank= --headroom {headroom} 11 --budget"
  with_tool(() => {
    refused = run_command("{command} {needed - 1024}")
    expect refused.exit_code == 1 and refused.stderr.ends_with("(1,024 bytes)\n")
    expect machine.tool_calls() == []
    expect run_command("{command} {needed}").exit_code == 0
    expect machine.settings_of(11) == (0x1, needed)

    machine.reserve(11, 100 * mib)
    expect run_command("{command} {needed + 100 * mib}").stderr == ""
    expect run_command("{command} {needed + 100 * mib - 1}").stderr == holes_warning("110.0 MiB")
  })
}

test "the largest headroom doesn't overflow as it's rounded" with scenarios {
  with_tool(() => {
    expect run_command("plan --budget 1G --headroom 72057594037927935 2147483647")
      == refusal("process 2147483647 isn't running, or has no memory of its own")
    expect run_command("plan --budget 1G --headroom 72057594037927935 11")
      == refusal("the dumps and their headroom add up to over 64 PiB")
  })
}

test "reserved space doesn't count toward the most that a plan can add up" with scenarios {
  with_tool(() => {
    machine.reserve(11, 1 << 46)
    result = run_command("plan --budget 64P --headroom {(1 << 56) - 1024 * mib} 11")
    expect result.exit_code == 0 and result.stderr == holes_warning("64.1 PiB")
  })
}

test "a shortfall gives every cause, to the byte" with scenarios {
  with_tool(() => {
    machine.write_limits(11, soft: 0, hard: 0)
    machine.write_limits(12, soft: 0, file_size: 30 * mib)
    result = run_command("plan --budget 50M --crashes 2 11 12 13")
    expect result.exit_code == 1 and result.stdout == ""
    expect result.stderr.lines() == [
      "corefit: even stacks and heap alone don't fit, so nothing was changed",
      "  2 crashes could take 50.0 MiB, and the budget is 50.0 MiB: short by 32.0 KiB (32,768 bytes)",
      "  process 11 needs 10.0 MiB, and its hard core limit or its file size limit is 0 B: short by 10.0 MiB (10,502,144 bytes)",
      "  process 12 needs 30.0 MiB, and its hard core limit or its file size limit is 30.0 MiB: short by 16.0 KiB (16,384 bytes)",
    ]
  })
}

test "a dry run, a shortfall and a missing process change nothing" with scenarios {
  with_tool(() => {
    expect run_command("plan --budget 60M 11 12 13").exit_code == 0
    expect run_command("apply --budget 60M --crashes 3 11 12 13").exit_code == 1
    expect run_command("{apply_command} 99").exit_code == 2
    expect machine.tool_calls() == []
  })
}

test "whatever the options, what's set keeps to them, or I'm told the shortfall" (
  listed: Listed,
  budget: Mebibytes,
  free: Mebibytes?,
  crashes: FewCrashes,
  asked_headroom: Headroom,
) with scenarios {
  headroom = (asked_headroom + 4095) / 4096 * 4096
  usable = min(budget, free else budget) * mib
  pids = [11, 12, 13].filter(pid => listed.has(pid))
  missing = largest(pids.map(pid => dump_of(pid, 0x1) + headroom), crashes) - usable
  with_tool(() => {
    var command = "apply --budget {budget}M --crashes {crashes} --headroom {asked_headroom}"
    if free is some(mebibytes) {
      main_host().edit_disk(disk => { disk.free_bytes = mebibytes * mib })
      command.add(" --disk .")
    }

    result = run_command("{command} {listed.map(pid => "{pid}").join(" ")}")
    if missing > 0 {
      expect result.exit_code == 1 and result.stderr.ends_with("({missing.with_commas()} bytes)\n")
      expect machine.tool_calls() == []
      return
    }

    expect result.exit_code == 0
    var limits = List<Int>()
    for pid in 11..=13 {
      if not pids.has(pid) {
        expect machine.settings_of(pid) == untouched
        continue
      }

      (bits, limit) = machine.settings_of(pid)
      expect bits % 2 == 1 and limit >= dump_of(pid, bits) + headroom
      expect limit % 4096 == 0
      limits.push(limit)
    }

    // Sharing out the spare room leaves at most a page for each crash.
    expect usable - crashes * 4096 <= largest(limits, crashes) <= usable
  })
}
