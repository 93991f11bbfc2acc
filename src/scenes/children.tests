// Which descendants --children covers, and the room that it leaves for unborn workers.
import server/scenarios { main_host, run_command, write_file }
import ../machine { mib }
import ../main { with_tool }
import ./helpers { dump_of, holes_warning, refusal, rows }

test "--children puts the listed first, and then running descendants by rising ID" with scenarios {
  with_tool(() => {
    for (parent, child) in [(11, 20), (20, 100), (20, 21), (100, 9), (11, 30), (12, 40)] {
      machine.fork(parent, child)
    }

    machine.exit(21)
    result = run_command("plan --children --budget 1G 20 11 20")
    expect rows(result.stdout) == [20, 11, 9, 30, 100] and result.stderr == ""
    expect rows(run_command("plan --budget 1G 20 11").stdout) == [20, 11]
  })
}

test "a descendant that can't be read stops the run, and a stranger doesn't" with scenarios {
  with_tool(() => {
    machine.fork(11, 20)
    main_host().edit_disk(disk => { disk.denied = ["/proc/12/stat", "/proc/13/smaps"] })
    expect rows(run_command("plan --children --budget 1G 11").stdout) == [11, 20]
    write_file("/proc/20/smaps", "nonsense\n")
    expect run_command("apply --children --budget 1G 11")
      == refusal("can't understand /proc/20/smaps, line 1")
    expect run_command("apply --children --budget 1G 2147483647")
      == refusal("process 2147483647 isn't running, or has no memory of its own")
    expect machine.tool_calls() == []
  })
}

test "a server keeps its cache only if all of its later workers could" with scenarios {
  with_tool(() => {
    machine.add_worker(20, heap: mib / 2, cache: 256 * mib)
    for child in [21, 22] { machine.fork(20, child) }
    command = "apply --children --crashes 3 --rank shared-anon 20 --budget"
    expect run_command("{command} 400M").exit_code == 0
    expect [20, 21, 22].map(pid => machine.settings_of(pid))
      == [(0x1, 48 * mib), (0x3, 304 * mib), (0x1, 48 * mib)]
    expect run_command("{command} 1G").exit_code == 0
    for pid in 20..=22 { expect machine.settings_of(pid) == (0x3, 357_912_576) }
  })
}

test "unborn workers count in the limits, the worst case, the shortfall and the holes"
    with scenarios {
  dump = dump_of(11, 0x1)
  command = "apply --children --crashes 4 --rank= 11 --budget"
  with_tool(() => {
    refused = run_command("{command} {4 * dump - 1}")
    expect refused.exit_code == 1
    expect refused.stderr.lines()[1]
      == "  4 crashes could take 40.1 MiB, and the budget is 40.1 MiB: short by 1 B (1 byte)"

    result = run_command("{command} {4 * dump}")
    expect result.exit_code == 0 and result.stderr == "" and rows(result.stdout) == [11]
    expect result.stdout.ends_with("Worst case for 4 crashes: 40.1 MiB of 40.1 MiB.\n")
    expect machine.settings_of(11) == (0x1, dump)

    machine.reserve(11, 100 * mib)
    expect run_command("{command} 400M").stderr == holes_warning("440.1 MiB")
  })
}

test "no number of crashes is too large to add up" with scenarios {
  (crashes, missing) = each(
    (1_000_000_000, "9.3 PiB (10,502,142,926,258,176 bytes)"),
    (Int.max_value(), "84017152.0 EiB (96,865,181,296,622,161,539,088,384 bytes)"),
  )
  with_tool(() => {
    result = run_command("plan --children --crashes {crashes} --budget 1G 11")
    expect result.exit_code == 1 and result.stderr.ends_with("short by {missing}\n")
    machine.reserve(11, 1 << 46)
    expect run_command("plan --children --crashes {1 << 30} --budget 64P --rank= 11").stderr
      == holes_warning("65536.0 EiB")
  })
}
