// These tests run the real main on a simulated machine. This file has those of the command line,
// and scenes/ has a file for each other subject.
import server/scenarios {
  HostProcess, becomes_true, main_host, run_command, start_command, wait, write_file,
}
import ./machine { mib, unlimited }
import ./scenes/helpers {
  Amount, FewCrashes, Mebibytes, Tens, add_server, crashes_warning, dump_of, family_command,
  holes_warning, largest, passed_over_warning, refusal, rows, shown_settings, start_watching,
  untouched, watch_command,
}

// Three workers, with heaps of different sizes, share a cache of 100 MiB.
pub fn with_tool(scene: fn()) {
  scenarios.run(main, autostart: false, other_programs: machine.run_tool, () => {
    write_file("/run/lock/another-program", "")
    write_file("/proc/sys/kernel/core_pattern", "core.%p\n")
    write_file("/proc/sys/kernel/core_uses_pid", "0\n")
    machine.add_worker(11, heap: 10 * mib, cache: 100 * mib)
    machine.add_worker(12, heap: 30 * mib, cache: 100 * mib)
    machine.add_worker(13, heap: 20 * mib, cache: 100 * mib)
    scene()
  })
}

type Heap = Int where 1 <= it <= 150
type Step = forks | grows(Heap) | exits | loses_its_id | sets_limit(Heap) | idles
type Steps = List<(u8, Step)> where it.size <= 8

data Descendant { heap: Tens, soft: Amount?, hard: Amount?, file_size: Amount? }

type Descendants = List<Descendant> where 1 <= it.size <= 3

// Whether every dump would be whole, and any two fit, counting a worker that server 20 starts
// later.
fn is_family_safe(heaps: Map<Int, Int>) -> Bool {
  var limits = List<Int>()
  for pid, heap in heaps {
    (bits, limit) = machine.settings_of(pid)
    cache = if (bits & 0x2) != 0 { 64 } else { 0 }
    if bits % 2 == 0 or limit < 16384 + (heap + cache + 5) * mib { return false }
    limits.grow_by(if pid == 20 { 2 } else { 1 }, limit)
  }

  largest(limits, 2) <= 200 * mib
}

fn bytes_or_unlimited(amount: Amount?) -> Int { amount?.bytes() else unlimited }

test "a goal that makes no sense is refused" with scenarios {
  with_tool(() => {
    for arguments in [
      "11",
      "--budget 1G",
      "--budget lots 11",
      "--budget 1G --crashes 0 11",
      "--budget 1G --rank heap 11",
      "--budget 1G 0",
    ] {
      expect run_command("plan {arguments}").exit_code == 2
    }
  })
}

test "only kinds can be ranked, and not classes" with scenarios {
  (ranking, complaint) = each(
    ("unlinked-file", "--rank"),
    ("shared-file,reserved", "--rank"),
    ("shared-file,shared-anon", "running"),
  )
  with_tool(() => {
    result = run_command("plan --budget 1G --rank {ranking} 2147483647")
    expect result.exit_code == 2 and result.stdout == "" and result.stderr.contains(complaint)
  })
}

test "an option that's given twice is refused, before any process is looked at" with scenarios {
  (arguments, option) = each(
    ("plan --budget 1G --rank shared-anon --rank shared-file 2147483647", "--rank"),
    ("apply --rank=shared-anon --budget 1G 2147483647 --rank=", "--rank"),
    ("apply --budget 1M --budget 1G 2147483647", "--budget"),
    ("plan --budget 1G --crashes 2 --crashes=2 2147483647", "--crashes"),
    ("apply --budget 1G --headroom 0 --headroom 0 11", "--headroom"),
    ("apply --budget 1G --disk . 11 --disk .", "--disk"),
    ("apply --budget 1G --max-limit 64M --max-limit 64M 2147483647", "--max-limit"),
    ("apply --children --budget 1G --children 11", "--children"),
    ("watch --budget 1G --every 5 --every 5 2147483647", "--every"),
  )
  with_tool(() => {
    result = run_command(arguments)
    expect result.exit_code == 2 and result.stdout == ""
    expect result.stderr.contains("{option} was given twice")
    expect machine.tool_calls() == []
  })
}

test "a kind, a process and --all-filters may be repeated" with scenarios {
  with_tool(() => {
    expect run_command("plan --budget 1G --rank shared-anon,shared-anon 2147483647 2147483647")
      == refusal("process 2147483647 isn't running, or has no memory of its own")
    expect run_command("plan --budget 1G --rank shared-anon,shared-anon 11 11")
      == run_command("plan --budget 1G --rank shared-anon 11")
    expect run_command("estimate --all-filters --all-filters 11")
      == run_command("estimate --all-filters 11")
  })
}

test "watch refuses what apply does, and a pause that's out of range" with scenarios {
  (options, complaint) = each(
    ("", "running"),
    ("--children --every 3600 --crashes 4 --rank shared-anon --headroom 64M", "running"),
    ("--every 0", "--every"),
    ("--every 3601", "--every"),
    ("--every 1.5", "--every"),
  )
  with_tool(() => {
    result = run_command("watch --budget 1G {options} 2147483647")
    expect result.exit_code == 2 and result.stdout == "" and result.stderr.contains(complaint)
  })
}

test "watch ends as apply does if its first round fails" with scenarios {
  with_tool(() => {
    refused = run_command("watch --budget 1M 11")
    expect refused.exit_code == 1 and refused == run_command("apply --children --budget 1M 11")
    for call in [0, 1] { machine.inject(call, :refuse) }
    failed = run_command("watch --budget 1G 11")
    expect failed.exit_code == 3 and failed == run_command("apply --children --budget 1G 11")
  })
}

test "watch follows a server as its workers come, grow and go" with scenarios {
  with_tool(() => {
    watching = start_watching()
    machine.fork(20, 23)
    machine.write_map(21, heap: 11 * mib, cache: 64 * mib)
    wait(10s)
    expect machine.tool_calls().size == 6 and rows(watching.stdout()).size == 3

    machine.write_map(21, heap: 61 * mib, cache: 64 * mib)
    wait(2s)
    expect machine.tool_calls().size == 6
    wait(3s)
    expect rows(watching.stdout())[3..] == [20, 21, 22, 23] and watching.stderr() == ""
    expect [20, 21, 22, 23].map(pid => machine.settings_of(pid))
      == [70, 130, 70, 70].map(limit => (0x3, limit * mib))

    machine.write_map(21, heap: 261 * mib, cache: 64 * mib)
    wait(15s)
    for pid in [21, 20] { machine.exit(pid) }
    for pid in [22, 23] { machine.set_parent(pid, 1) }
    wait(10s)
    expect watching.stderr().lines().size == 2 and watching.stderr().contains("short by 62.0 MiB")
    expect machine.tool_calls().size == 10 and rows(watching.stdout()).size == 7

    for pid in [22, 23] {
      expect watching.exit_code() is none
      machine.exit(pid)
      wait(5s)
    }

    expect watching.exit_code() == 0
  })
}

test "a signal ends watch with 0 once its changes are over, however often it's sent"
    with scenarios {
  signal = each(unix.SignalKind.int, :quit, :term, :hup)
  (call, limits) = each((0, [100, 100, 100]), (5, [100, 100, 100]), (7, [70, 130, 70]))
  with_tool(() => {
    add_server()
    machine.inject(call, :take_seconds)
    watching = start_command("{watch_command} --every 1")
    if call >= 6 {
      expect becomes_true(1s, () => watching.stdout() != "")
      machine.write_map(21, heap: 61 * mib, cache: 64 * mib)
    }

    expect becomes_true(2s, () => machine.tool_calls().size == call + 1)
    for _ in 0..2 {
      watching.signal(signal)
      wait(1s)
    }

    expect watching.wait_for_exit(4s) == 0 and watching.stderr() == ""
    expect watching.stdout().count("Worst case") == call / 6 + 1
    for at, limit in limits { expect machine.settings_of(20 + at) == (0x3, limit * mib) }
  })
}

test "other runs take their turn between rounds, and watch mends what they leave" with scenarios {
  with_tool(() => {
    watching = start_watching()
    expect run_command("apply --budget 1G 21").exit_code == 0
    expect machine.settings_of(21) == (0x13, 1024 * mib)
    wait(5s)
    expect machine.settings_of(21) == (0x3, 100 * mib)

    // The next round has to wait, and a signal doesn't.
    machine.inject(machine.tool_calls().size, :hang)
    slow = start_command("apply --budget 1G 11")
    machine.write_limits(21, soft: 0)
    wait(10s)
    watching.signal(:term)
    expect watching.wait_for_exit(1s) == 0 and watching.stderr() == ""
    expect machine.settings_of(21) == (0x3, 0) and slow.wait_for_exit(1m) == 3
  })
}

test "a failed change is undone and reported once, and tried again in each round" with scenarios {
  with_tool(() => {
    watching = start_watching()
    machine.write_map(21, heap: 61 * mib, cache: 64 * mib)
    for call in [7, 10] { machine.inject(call, :refuse) }
    wait(10s)
    for pid in 20..=22 { expect machine.settings_of(pid) == (0x3, 100 * mib) }
    wait(5s)
    expect machine.settings_of(21) == (0x3, 130 * mib) and rows(watching.stdout()).size == 6
    expect watching.stderr()
      == "corefit: can't change process 21: not permitted\n  every process has its old settings\n"
  })
}

test "a warning is printed again only after a round without it" with scenarios {
  with_tool(() => {
    watching = start_watching()
    for (pattern, count) in [("core", 1), ("core", 1), ("core.%p", 1), ("core", 2), ("core", 2)] {
      write_file("/proc/sys/kernel/core_pattern", pattern)
      wait(5s)
      expect watching.stderr().lines().size == count
    }
  })
}

test "each round measures the free space" with scenarios {
  with_tool(() => {
    watching = start_watching("--disk .")
    main_host().edit_disk(disk => { disk.free_bytes = 150 * mib })
    wait(10s)
    for pid in 20..=22 { expect machine.settings_of(pid) == (0x3, 75 * mib) }
    expect watching.stderr()
      == "corefit: warning: the budget is lowered to the 150.0 MiB that's free in .\n"
  })
}

test "an orphan that only a failed round saw stays covered, with its own children" with scenarios {
  with_tool(() => {
    watching = start_watching()
    machine.fork(20, 23)
    write_file("/proc/20/smaps", "nonsense\n")
    wait(10s)
    expect watching.stderr() == "corefit: can't understand /proc/20/smaps, line 1\n"

    // A stranger gets the server's ID, and starts a child.
    for pid in 21..=23 { machine.set_parent(pid, 1) }
    machine.add_worker(20, heap: mib, cache: mib)
    machine.fork(20, 30)
    for pid in [20, 30] { machine.reuse_id(pid) }
    machine.fork(23, 24)
    machine.write_limits(24, soft: unlimited)
    wait(5s)
    expect rows(watching.stdout())[3..] == [21, 22, 23, 24]
    expect machine.settings_of(24) == (0x3, 100 * mib)
    for pid in [20, 30] { expect machine.settings_of(pid) == untouched }
  })
}

test "a child that was born during a round stays covered if its server exits" with scenarios {
  with_tool(() => {
    machine.schedule_fork(0, 20)
    watching = start_watching()
    machine.set_parent(100, 1)
    for pid in 20..=22 { machine.exit(pid) }
    machine.write_map(100, heap: 61 * mib, cache: 64 * mib)
    wait(5s)
    expect watching.exit_code() is none and machine.settings_of(100) == (0x3, 200 * mib)
  })
}

test "whatever a family does, each round leaves it safe, with no needless change" (steps: Steps)
    with scenarios {
  with_tool(() => {
    watching = start_watching("--headroom 5M")
    var heaps = Map.of_pairs([(20, 1), (21, 1), (22, 1)])
    for at, (choice, step) in steps {
      pid = heaps.keys()[choice % heaps.size]
      match step {
        :forks => {
          machine.fork(pid, 23 + at)
          heaps[23 + at] = heaps[pid]
        }
        :grows(heap) => {
          machine.write_map(pid, heap: heap * mib, cache: 64 * mib)
          heaps[pid] = heap
        }
        :exits => machine.exit(pid)
        :loses_its_id => {
          machine.fork(11, pid)
          machine.reuse_id(pid)
        }
        :sets_limit(limit) => machine.write_limits(pid, soft: limit * mib)
        :idles => {}
      }

      heaps.retain((member, _) => not machine.is_gone(member))
      was_safe = is_family_safe(heaps)
      filters = heaps.keys().map(member => machine.settings_of(member).0)
      earlier = machine.tool_calls().size
      wait(5s)

      calls = copy machine.tool_calls()[earlier..]
      expect calls.all(call => heaps.any((member, _) => call.ends_with(" {member}")))
      expect watching.exit_code() == if heaps.is_empty() { some(0) } else { none }
      if heaps.is_empty() { return }

      smallest = (
        heaps.values()
          + heaps.filter_map((member, heap) => if member == 20 { some(heap) } else { none })
      ).map(heap => 16384 + (heap + 5) * mib)
      if largest(smallest, 2) > 200 * mib {
        expect calls == []
        continue
      }

      expect is_family_safe(heaps)
      if was_safe and filters == heaps.keys().map(member => machine.settings_of(member).0) {
        expect calls == []
      }
    }
  })
}

test "--max-limit takes a size, which is checked before any process is looked at" with scenarios {
  (arguments, complaint) = each(
    ("plan --budget 1G --max-limit 64M", "running"),
    ("watch --budget 100G --crashes 3 --max-limit 1.5G --every 1", "running"),
    ("apply --budget 1G --max-limit lots", "size"),
    ("apply --budget 1G --max-limit=", "size"),
    ("apply --budget 1G --max-limit=-1", "size"),
  )
  with_tool(() => {
    result = run_command("{arguments} 2147483647")
    expect result.exit_code == 2 and result.stdout == "" and result.stderr.contains(complaint)
  })
}

test "a limit comes down to --max-limit in whole pages, unless its own is lower" with scenarios {
  (most, expected) = each(("64M", 64), ("67112959", 64), ("2G", 1024), ("64P", 1024))
  (hard, file_size, own) =
    each((unlimited, unlimited, 1024), (32 * mib, unlimited, 32), (unlimited, 32 * mib, 32))
  limit = min(expected, own) * mib
  with_tool(() => {
    machine.write_limits(11, soft: 0, hard: hard, file_size: file_size)
    options = "--budget 1G --rank= --max-limit {most} 11"
    planned = run_command("plan {options}")
    expect shown_settings(planned.stdout, 11) == "0x001 {report.size(limit)}"
    expect run_command("apply {options}") == planned
    expect machine.settings_of(11) == (0x1, limit)
  })
}

test "--max-limit covers workers too, and what it frees isn't shared out again" with scenarios {
  command = "apply --children --crashes 2 --rank shared-anon 20"
  with_tool(() => {
    add_server()
    expect run_command("{command} --budget 1G --max-limit 100M").exit_code == 0
    for pid in 20..=22 { expect machine.settings_of(pid) == (0x3, 100 * mib) }

    machine.write_map(21, heap: 61 * mib, cache: 64 * mib)
    for (option, grown) in [("", 130), ("--max-limit 128M", 128)] {
      expect run_command("{command} --budget 200M {option}").exit_code == 0
      expect [20, 21, 22].map(pid => machine.settings_of(pid))
        == [70, grown, 70].map(limit => (0x3, limit * mib))
    }
  })
}

test "children that are born during apply get --max-limit too" with scenarios {
  with_tool(() => {
    machine.write_limits(11, soft: unlimited)
    for call, parent in [11, 11, 100] { machine.schedule_fork(call, parent) }
    expect run_command("{family_command} --max-limit 64M").exit_code == 0
    for pid in [11, 100, 101, 102] { expect machine.settings_of(pid) == (0x1, 64 * mib) }
  })
}

test "a kind that would take a dump over --max-limit is skipped, headroom included" with scenarios {
  cached = dump_of(11, 0x3)
  (options, expected) = each(
    ("--max-limit {cached}", (0x3, cached)),
    ("--max-limit {cached - 1}", (0x11, cached - 4096)),
    ("--max-limit {cached} --headroom 1", (0x11, cached)),
  )
  with_tool(() => {
    result = run_command("apply --budget 1G --rank shared-anon,elf-headers {options} 11")
    expect result.exit_code == 0 and machine.settings_of(11) == expected
  })
}

test "stacks and heap that are over --max-limit are a shortfall" with scenarios {
  command = each("plan", "apply", "watch")
  with_tool(() => {
    machine.write_limits(12, soft: 0, hard: 25 * mib)
    result = run_command("{command} --budget 1G --max-limit {dump_of(13, 0x1) - 1} 11 12 13")
    expect result.exit_code == 1 and result.stdout == ""
    expect result.stderr.lines() == [
      "corefit: even stacks and heap alone don't fit, so nothing was changed",
      "  process 12 needs 30.0 MiB, and its hard core limit or its file size limit is 25.0 MiB: short by 5.0 MiB (5,259,264 bytes)",
      "  process 12 needs 30.0 MiB, and --max-limit is 20.0 MiB: short by 10.0 MiB (10,489,856 bytes)",
      "  process 13 needs 20.0 MiB, and --max-limit is 20.0 MiB: short by 4.0 KiB (4,096 bytes)",
    ]

    for most in [0, 4095] {
      refused = run_command("{command} --budget 1G --max-limit {most} 11")
      expect refused.exit_code == 1
      expect refused.stderr.ends_with("--max-limit is 0 B: short by 10.0 MiB (10,502,144 bytes)\n")
    }

    expect machine.tool_calls() == []
  })
}

test "--max-limit cuts no dump short, and only lowers limits if every dump is within it" (
  budget: Mebibytes,
  crashes: FewCrashes,
  has_children: Bool,
  mebibytes: u8,
  bytes: u16,
) with scenarios {
  asked = Int(mebibytes) * mib + bytes
  most = asked / 4096 * 4096
  children = if has_children { "--children" } else { "" }
  command = "apply --budget {budget + 121}M --crashes {crashes} {children} 11 12 13"
  with_tool(() => {
    expect run_command(command).exit_code == 0
    without = [11, 12, 13].map(pid => machine.settings_of(pid))
    result = run_command("{command} --max-limit {asked}")
    capped = [11, 12, 13].map(pid => machine.settings_of(pid))
    if dump_of(12, 0x1) > most {
      expect result.exit_code == 1 and capped == without
      return
    }

    expect result.exit_code == 0
    for at, (bits, limit) in capped { expect dump_of(11 + at, bits) <= limit <= most }
    if [11, 12, 13].all(pid => dump_of(pid, without[pid - 11].0) <= most) {
      expect capped == without.map(((bits, limit)) => (bits, min(limit, most)))
    }
  })
}

test "watch puts back a limit that's above --max-limit, even if it fits the budget" with scenarios {
  with_tool(() => {
    add_server()
    watching = start_command(
      "watch --every 1 --budget 1G --crashes 2 --rank shared-anon --max-limit 100M 20"
    )
    wait(5500ms)
    expect rows(watching.stdout()) == [20, 21, 22]

    for (pid, by_hand, after, tables) in [
      (21, 200 * mib, 100 * mib, 2),
      (20, 100 * mib + 4096, 100 * mib, 3),
      (22, 80 * mib, 80 * mib, 3),
    ] {
      machine.write_limits(pid, soft: by_hand)
      wait(3s)
      expect machine.settings_of(pid) == (0x3, after)
      expect watching.stdout().count("Worst case") == tables and watching.stderr() == ""
    }
  })
}

test "a limit that's only above the file size limit still serves" with scenarios {
  with_tool(() => {
    watching = start_watching(each("", "--max-limit 100M"))
    machine.write_limits(21, soft: 100 * mib, file_size: 80 * mib)
    wait(5s)
    expect machine.tool_calls().size == 6 and rows(watching.stdout()).size == 3
  })
}

test "a worker that leaks past --max-limit loses its cache, and then is reported" with scenarios {
  with_tool(() => {
    watching = start_watching("--max-limit 100M")
    for heap in [61, 101] {
      machine.write_map(21, heap: heap * mib, cache: 64 * mib)
      wait(10s)
      expect [20, 21, 22].map(pid => machine.settings_of(pid))
        == [0x3, 0x1, 0x3].map(bits => (bits, 100 * mib))
    }

    expect watching.exit_code() is none and rows(watching.stdout()).size == 6
    expect watching.stderr() == passed_over_warning(
      21,
      "101.0 MiB, and --max-limit is 100.0 MiB: short by 1.0 MiB (1,064,960 bytes)",
    )
  })
}

test "a helper that can't dump is passed over, unless it's listed" with scenarios {
  command = "apply --children --budget 1G --rank= 20"
  with_tool(() => {
    add_server()
    machine.write_limits(22, soft: 0, hard: 0)
    expect run_command("{command} 22").exit_code == 1 and machine.tool_calls() == []

    machine.fork(21, 23)
    machine.set_parent(23, 22)
    result = run_command(command)
    expect result.exit_code == 0 and rows(result.stdout) == [20, 21, 23]
    expect result.stderr == passed_over_warning(
      22,
      "1.0 MiB, and its hard core limit or its file size limit is 0 B: short by 1.0 MiB (1,064,960 bytes)",
    )

    for pid in [20, 21, 23] { expect machine.settings_of(pid) == (0x1, 1024 * mib) }
    expect machine.settings_of(22) == untouched
  })
}

test "a helper that's passed over takes its soft limit from the budget" with scenarios {
  command = "apply --children --crashes 2 --rank= 20"
  with_tool(() => {
    machine.add_worker(20, heap: mib, cache: mib)
    machine.fork(20, 21)
    machine.write_map(21, heap: 150 * mib, cache: mib)
    machine.write_limits(21, soft: unlimited)
    expect run_command("{command} --budget 1G --max-limit 100M").exit_code == 1

    machine.write_limits(21, soft: 120 * mib, hard: 120 * mib)
    refused = run_command("{command} --budget 120M")
    expect refused.exit_code == 1 and machine.tool_calls() == []
    expect refused.stderr.lines()[2..] == [
      "  2 crashes could take 121.0 MiB, and the budget is 120.0 MiB: short by 1.0 MiB (1,064,960 bytes)",
    ]

    result = run_command("{command} --budget 200M")
    expect result.stdout.ends_with("Worst case for 2 crashes: 121.0 MiB of 200.0 MiB.\n")
    expect result.exit_code == 0 and machine.settings_of(20).1 <= 80 * mib
  })
}

test "watch looks after the others while one worker is oversized, and then after it too"
    with scenarios {
  with_tool(() => {
    add_server()
    watching = start_command("watch --budget 1G --crashes 2 --rank shared-anon --max-limit 100M 20")
    wait(2500ms)
    for (pid, heap, filters, shown) in [
      (21, 111, [0x3, 0x3, 0x3], 3),
      (22, 51, [0x3, 0x3, 0x1], 5),
      (21, 51, [0x3, 0x1, 0x1], 8),
    ] {
      machine.write_map(pid, heap: heap * mib, cache: 64 * mib)
      wait(10s)
      expect [20, 21, 22].map(each => machine.settings_of(each))
        == filters.map(bits => (bits, 100 * mib))
      expect rows(watching.stdout()).size == shown
    }

    expect watching.stderr() == passed_over_warning(
      21,
      "111.0 MiB, and --max-limit is 100.0 MiB: short by 11.0 MiB (11,550,720 bytes)",
    )
  })
}

test "an oversized descendant keeps its settings and its room, and stops no other's plan" (
  descendants: Descendants,
  max_limit: Amount?,
  budget: Mebibytes,
  crashes: FewCrashes,
  has_headroom: Bool,
  is_later_round: Bool,
) with scenarios {
  headroom = if has_headroom { 4096 } else { 0 }
  most = max(bytes_or_unlimited(max_limit) / 4096 * 4096, 2 * mib)
  usable = (budget / 3 + 5) * mib
  var options = "--budget {usable} --crashes {crashes} --headroom {headroom} --rank= 20"
  if max_limit is not none { options.add(" --max-limit {most + 1}") }
  with_tool(() => {
    machine.add_worker(20, heap: mib, cache: mib)
    var runs = List<HostProcess>()
    if is_later_round { runs.push(start_command("watch {options}")) }
    wait(2500ms)

    // What each process needs, and the soft limit and file size limit of those to pass over.
    var needs = Map.of_pairs([(20, mib + 16384 + headroom)])
    var passed_over = Map<Int, (Int, Int)>(), is_stuck = false
    for at, each in descendants {
      (pid, heap) = (21 + at, (1 + 10 * each.heap) * mib)
      (hard, file_size) = (bytes_or_unlimited(each.hard), bytes_or_unlimited(each.file_size))
      soft = min(bytes_or_unlimited(each.soft), hard)
      machine.add_worker(pid, heap, cache: mib)
      machine.set_parent(pid, pid - 1)
      machine.write_limits(pid, soft, hard, file_size)
      needs[pid] = heap + 16384 + headroom
      if [hard, file_size, most].all(limit => needs[pid] <= limit) { continue }
      if soft > most { is_stuck = true } else { passed_over[pid] = (soft, file_size) }
    }

    (earlier_calls, earlier_rows) =
      (machine.tool_calls().size, rows(runs.first()?.stdout() else "").size)
    if not is_later_round { runs.push(start_command("apply --children {options}")) }
    wait(5s)

    kept = Map.of(
      passed_over.keys(),
      pid => (pid, min(passed_over[pid].0, passed_over[pid].1).round_up(4096)),
    )
    for pid, _ in needs {
      expect runs[0].stderr().count("process {pid} keeps its settings")
        == if kept.has(pid) { 1 } else { 0 }
    }

    unborn = List.filled(crashes, needs[20])
    if is_stuck
        or largest(needs.map((pid, needed) => kept.get(pid) else needed) + unborn, crashes)
          > usable {
      expect runs[0].stderr().contains("nothing was changed")
      expect machine.tool_calls().size == earlier_calls
      return
    }

    var dumps = List.filled(crashes, machine.settings_of(20).1)
    for pid, needed in needs {
      if kept.get(pid) is some(bytes) {
        expect machine.settings_of(pid) == (0x33, passed_over[pid].0)
        dumps.push(bytes)
      } else {
        (bits, limit) = machine.settings_of(pid)
        expect bits == 0x1 and needed <= limit <= most
        dumps.push(limit)
      }
    }

    expect largest(dumps, crashes) <= usable
    shown = copy rows(runs[0].stdout())[earlier_rows..]
    expect shown == needs.keys().filter(pid => not kept.has(pid))
      or (is_later_round and machine.tool_calls().size == earlier_calls and shown == [])
  })
}

test "a worker that's passed over is no late child, and isn't touched by an undo" with scenarios {
  is_refused = each(false, true)
  with_tool(() => {
    machine.fork(11, 12)
    machine.write_filter(12, 0x1)
    machine.write_limits(12, soft: 4096, hard: 4096)
    if is_refused { machine.inject(1, :refuse) }
    expect run_command(family_command).exit_code == if is_refused { 3 } else { 0 }
    expect machine.tool_calls().all(call => call.ends_with(" 11"))
  })
}

test "the reserved space of a worker that's passed over counts if it can dump" with scenarios {
  (soft, warns) = each((0, false), (mib, true))
  with_tool(() => {
    machine.fork(11, 12)
    machine.write_limits(12, soft: soft, hard: mib)
    machine.reserve(12, 2047 * mib)
    expect run_command(family_command).stderr.ends_with(holes_warning("2.0 GiB")) == warns
  })
}

test "watch goes on while only a worker that's passed over is left" with scenarios {
  with_tool(() => {
    watching = start_watching("--max-limit 100M")
    machine.write_map(21, heap: 101 * mib, cache: 64 * mib)
    for pid in [20, 22] { machine.exit(pid) }
    wait(10s)
    expect watching.exit_code() is none and watching.stdout().count("Worst case") == 1
    expect watching.stderr().ends_with(crashes_warning(2, "1 still running"))
  })
}
