// What --max-limit does to a plan, and to `watch`.
import server/scenarios { run_command, start_command, wait }
import ../machine { mib, unlimited }
import ../main { with_tool }
import ../report
import ./helpers {
  FewCrashes, Mebibytes, add_server, dump_of, family_command, passed_over_warning, rows,
  shown_settings, start_watching,
}

test "a limit comes down to --max-limit in whole pages, unless its own is lower" with scenarios {
  (most, expected) = each(("64M", 64), ("67112959", 64), ("2G", 1024), ("64P", 1024))
  (hard, file_size, own) =
    each((unlimited, unlimited, 1024), (32 * mib, unlimited, 32), (unlimited, 32 * mib, 32))
  limit = min(expected, own) * mib
  with_tool(() => {
    machine.write_limits(11, soft: 0, hard: hard, file_size: file_size)
    options = "--budget 1G --rank= --max-limit {most} 11"
    planned = run_command("plan {options}")
    expect shown_settings(planned.stdout, 11) == "0x001 {report.size(limit)}"
    expect run_command("apply {options}") == planned
    expect machine.settings_of(11) == (0x1, limit)
  })
}

test "--max-limit covers workers too, and what it frees isn't shared out again" with scenarios {
  command = "apply --children --crashes 2 --rank shared-anon 20"
  with_tool(() => {
    add_server()
    expect run_command("{command} --budget 1G --max-limit 100M").exit_code == 0
    for pid in 20..=22 { expect machine.settings_of(pid) == (0x3, 100 * mib) }

    machine.write_map(21, heap: 61 * mib, cache: 64 * mib)
    for (option, grown) in [("", 130), ("--max-limit 128M", 128)] {
      expect run_command("{command} --budget 200M {option}").exit_code == 0
      expect [20, 21, 22].map(pid => machine.settings_of(pid))
        == [70, grown, 70].map(limit => (0x3, limit * mib))
    }
  })
}

test "children that are born during apply get --max-limit too" with scenarios {
  with_tool(() => {
    machine.write_limits(11, soft: unlimited)
    for call, parent in [11, 11, 100] { machine.schedule_fork(call, parent) }
    expect run_command("{family_command} --max-limit 64M").exit_code == 0
    for pid in [11, 100, 101, 102] { expect machine.settings_of(pid) == (0x1, 64 * mib) }
  })
}

test "a kind that would take a dump over --max-limit is skipped, headroom included" with scenarios {
  cached = dump_of(11, 0x3)
  (options, expected) = each(
    ("--max-limit {cached}", (0x3, cached)),
    ("--max-limit {cached - 1}", (0x11, cached - 4096)),
    ("--max-limit {cached} --headroom 1", (0x11, cached)),
  )
  with_tool(() => {
    result = run_command("apply --budget 1G --rank shared-anon,elf-headers {options} 11")
    expect result.exit_code == 0 and machine.settings_of(11) == expected
  })
}

test "stacks and heap that are over --max-limit are a shortfall" with scenarios {
  command = each("plan", "apply", "watch")
  with_tool(() => {
    machine.write_limits(12, soft: 0, hard: 25 * mib)
    result = run_command("{command} --budget 1G --max-limit {dump_of(13, 0x1) - 1} 11 12 13")
    expect result.exit_code == 1 and result.stdout == ""
    expect result.stderr.lines() == [
      "corefit: even stacks and heap alone don't fit, so nothing was changed",
      "  process 12 needs 30.0 MiB, and its hard core limit or its file size limit is 25.0 MiB: short by 5.0 MiB (5,259,264 bytes)",
      "  process 12 needs 30.0 MiB, and --max-limit is 20.0 MiB: short by 10.0 MiB (10,489,856 bytes)",
      "  process 13 needs 20.0 MiB, and --max-limit is 20.0 MiB: short by 4.0 KiB (4,096 bytes)",
    ]

    for most in [0, 4095] {
      refused = run_command("{command} --budget 1G --max-limit {most} 11")
      expect refused.exit_code == 1
      expect refused.stderr.ends_with("--max-limit is 0 B: short by 10.0 MiB (10,502,144 bytes)\n")
    }

    expect machine.tool_calls() == []
  })
}

test "--max-limit cuts no dump short, and only lowers limits if every dump is within it" (
  budget: Mebibytes,
  crashes: FewCrashes,
  has_children: Bool,
  mebibytes: u8,
  bytes: u16,
) with scenarios {
  asked = Int(mebibytes) * mib + bytes
  most = asked / 4096 * 4096
  children = if has_children { "--children" } else { "" }
  command = "apply --budget {budget + 121}M --crashes {crashes} {children} 11 12 13"
  with_tool(() => {
    expect run_command(command).exit_code == 0
    without = [11, 12, 13].map(pid => machine.settings_of(pid))
    result = run_command("{command} --max-limit {asked}")
    capped = [11, 12, 13].map(pid => machine.settings_of(pid))
    if dump_of(12, 0x1) > most {
      expect result.exit_code == 1 and capped == without
      return
    }

    expect result.exit_code == 0
    for at, (bits, limit) in capped { expect dump_of(11 + at, bits) <= limit <= most }
    if [11, 12, 13].all(pid => dump_of(pid, without[pid - 11].0) <= most) {
      expect capped == without.map(((bits, limit)) => (bits, min(limit, most)))
    }
  })
}

test "watch puts back a limit that's above --max-limit, even if it fits the budget" with scenarios {
  with_tool(() => {
    add_server()
    watching = start_command(
      "watch --every 1 --budget 1G --crashes 2 --rank shared-anon --max-limit 100M 20"
    )
    wait(5500ms)
    expect rows(watching.stdout()) == [20, 21, 22]

    for (pid, by_hand, after, tables) in [
      (21, 200 * mib, 100 * mib, 2),
      (20, 100 * mib + 4096, 100 * mib, 3),
      (22, 80 * mib, 80 * mib, 3),
    ] {
      machine.write_limits(pid, soft: by_hand)
      wait(3s)
      expect machine.settings_of(pid) == (0x3, after)
      expect watching.stdout().count("Worst case") == tables and watching.stderr() == ""
    }
  })
}

test "a worker that leaks past --max-limit loses its cache, and then is reported" with scenarios {
  with_tool(() => {
    watching = start_watching("--max-limit 100M")
    for heap in [61, 101] {
      machine.write_map(21, heap: heap * mib, cache: 64 * mib)
      wait(10s)
      expect [20, 21, 22].map(pid => machine.settings_of(pid))
        == [0x3, 0x1, 0x3].map(bits => (bits, 100 * mib))
    }

    expect watching.exit_code() is none and rows(watching.stdout()).size == 6
    expect watching.stderr() == passed_over_warning(
      21,
      "101.0 MiB, and --max-limit is 100.0 MiB: short by 1.0 MiB (1,064,960 bytes)",
    )
  })
}
