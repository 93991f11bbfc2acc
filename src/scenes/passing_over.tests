// Descendants that no settings would give a whole dump.
import server/scenarios { HostProcess, run_command, start_command, wait }
import ../machine { mib, unlimited }
import ../main { with_tool }
import ./helpers {
  Amount, FewCrashes, Mebibytes, Tens, add_server, crashes_warning, family_command, holes_warning,
  largest, passed_over_warning, rows, start_watching, untouched,
}

data Descendant { heap: Tens, soft: Amount?, hard: Amount?, file_size: Amount? }

type Descendants = List<Descendant> where 1 <= it.size <= 3

fn bytes_or_unlimited(amount: Amount?) -> Int { amount?.bytes() else unlimited }

test "a helper that can't dump is passed over, unless it's listed" with scenarios {
  command = "apply --children --budget 1G --rank= 20"
  with_tool(() => {
    add_server()
    machine.write_limits(22, soft: 0, hard: 0)
    expect run_command("{command} 22").exit_code == 1 and machine.tool_calls() == []

    machine.fork(21, 23)
    machine.set_parent(23, 22)
    result = run_command(command)
    expect result.exit_code == 0 and rows(result.stdout) == [20, 21, 23]
    expect result.stderr == passed_over_warning(
      22,
      "1.0 MiB, and its hard core limit or its file size limit is 0 B: short by 1.0 MiB (1,064,960 bytes)",
    )

    for pid in [20, 21, 23] { expect machine.settings_of(pid) == (0x1, 1024 * mib) }
    expect machine.settings_of(22) == untouched
  })
}

test "a helper that's passed over takes its soft limit from the budget" with scenarios {
  command = "apply --children --crashes 2 --rank= 20"
  with_tool(() => {
    machine.add_worker(20, heap: mib, cache: mib)
    machine.fork(20, 21)
    machine.write_map(21, heap: 150 * mib, cache: mib)
    machine.write_limits(21, soft: unlimited)
    expect run_command("{command} --budget 1G --max-limit 100M").exit_code == 1

    machine.write_limits(21, soft: 120 * mib, hard: 120 * mib)
    refused = run_command("{command} --budget 120M")
    expect refused.exit_code == 1 and machine.tool_calls() == []
    expect refused.stderr.lines()[2..] == [
      "  2 crashes could take 121.0 MiB, and the budget is 120.0 MiB: short by 1.0 MiB (1,064,960 bytes)",
    ]

    result = run_command("{command} --budget 200M")
    expect result.stdout.ends_with("Worst case for 2 crashes: 121.0 MiB of 200.0 MiB.\n")
    expect result.exit_code == 0 and machine.settings_of(20).1 <= 80 * mib
  })
}

test "the reserved space of a worker that's passed over counts if it can dump" with scenarios {
  (soft, warns) = each((0, false), (mib, true))
  with_tool(() => {
    machine.fork(11, 12)
    machine.write_limits(12, soft: soft, hard: mib)
    machine.reserve(12, 2047 * mib)
    expect run_command(family_command).stderr.ends_with(holes_warning("2.0 GiB")) == warns
  })
}

test "a worker that's passed over is no late child, and isn't touched by an undo" with scenarios {
  is_refused = each(false, true)
  with_tool(() => {
    machine.fork(11, 12)
    machine.write_filter(12, 0x1)
    machine.write_limits(12, soft: 4096, hard: 4096)
    if is_refused { machine.inject(1, :refuse) }
    expect run_command(family_command).exit_code == if is_refused { 3 } else { 0 }
    expect machine.tool_calls().all(call => call.ends_with(" 11"))
  })
}

test "an undo doesn't touch the late child of a worker that's passed over" with scenarios {
  with_tool(() => {
    machine.fork(11, 12)
    machine.write_limits(12, soft: 4096, hard: 4096)
    machine.schedule_fork(1, 12)
    machine.inject(1, :refuse)
    expect run_command(family_command).exit_code == 3
    expect machine.tool_calls().all(call => call.ends_with(" 11"))
  })
}

test "watch looks after the others while one worker is oversized, and then after it too"
    with scenarios {
  with_tool(() => {
    add_server()
    watching = start_command("watch --budget 1G --crashes 2 --rank shared-anon --max-limit 100M 20")
    wait(2500ms)
    for (pid, heap, filters, shown) in [
      (21, 111, [0x3, 0x3, 0x3], 3),
      (22, 51, [0x3, 0x3, 0x1], 5),
      (21, 51, [0x3, 0x1, 0x1], 8),
    ] {
      machine.write_map(pid, heap: heap * mib, cache: 64 * mib)
      wait(10s)
      expect [20, 21, 22].map(each => machine.settings_of(each))
        == filters.map(bits => (bits, 100 * mib))
      expect rows(watching.stdout()).size == shown
    }

    expect watching.stderr() == passed_over_warning(
      21,
      "111.0 MiB, and --max-limit is 100.0 MiB: short by 11.0 MiB (11,550,720 bytes)",
    )
  })
}

test "watch goes on while only a worker that's passed over is left" with scenarios {
  with_tool(() => {
    watching = start_watching("--max-limit 100M")
    machine.write_map(21, heap: 101 * mib, cache: 64 * mib)
    for pid in [20, 22] { machine.exit(pid) }
    wait(10s)
    expect watching.exit_code() is none and watching.stdout().count("Worst case") == 1
    expect watching.stderr().ends_with(crashes_warning(2, "1 still running"))
  })
}

test "an oversized descendant keeps its settings and its room, and stops no other's plan" (
  descendants: Descendants,
  max_limit: Amount?,
  budget: Mebibytes,
  crashes: FewCrashes,
  has_headroom: Bool,
  is_later_round: Bool,
) with scenarios {
  headroom = if has_headroom { 4096 } else { 0 }
  most = max(bytes_or_unlimited(max_limit) / 4096 * 4096, 2 * mib)
  usable = (budget / 3 + 5) * mib
  var options = "--budget {usable} --crashes {crashes} --headroom {headroom} --rank= 20"
  if max_limit is not none { options.add(" --max-limit {most + 1}") }
  with_tool(() => {
    machine.add_worker(20, heap: mib, cache: mib)
    var runs = List<HostProcess>()
    if is_later_round { runs.push(start_command("watch {options}")) }
    wait(2500ms)

    // What each process needs, and the soft limit and file size limit of those to pass over.
    var needs = Map.of_pairs([(20, mib + 16384 + headroom)])
    var passed_over = Map<Int, (Int, Int)>(), is_stuck = false
    for at, each in descendants {
      (pid, heap) = (21 + at, (1 + 10 * each.heap) * mib)
      (hard, file_size) = (bytes_or_unlimited(each.hard), bytes_or_unlimited(each.file_size))
      soft = min(bytes_or_unlimited(each.soft), hard)
      machine.add_worker(pid, heap, cache: mib)
      machine.set_parent(pid, pid - 1)
      machine.write_limits(pid, soft, hard, file_size)
      needs[pid] = heap + 16384 + headroom
      if [hard, file_size, most].all(limit => needs[pid] <= limit) { continue }
      if soft > most { is_stuck = true } else { passed_over[pid] = (soft, file_size) }
    }

    (earlier_calls, earlier_rows) =
      (machine.tool_calls().size, rows(runs.first()?.stdout() else "").size)
    if not is_later_round { runs.push(start_command("apply --children {options}")) }
    wait(5s)

    kept = Map.of(
      passed_over.keys(),
      pid => (pid, min(passed_over[pid].0, passed_over[pid].1).round_up(4096)),
    )
    for pid, _ in needs {
      expect runs[0].stderr().count("process {pid} keeps its settings")
        == if kept.has(pid) { 1 } else { 0 }
    }

    unborn = List.filled(crashes, needs[20])
    if is_stuck
        or largest(needs.map((pid, needed) => kept.get(pid) else needed) + unborn, crashes)
          > usable {
      expect runs[0].stderr().contains("nothing was changed")
      expect machine.tool_calls().size == earlier_calls
      return
    }

    var dumps = List.filled(crashes, machine.settings_of(20).1)
    for pid, needed in needs {
      if kept.get(pid) is some(bytes) {
        expect machine.settings_of(pid) == (0x33, passed_over[pid].0)
        dumps.push(bytes)
      } else {
        (bits, limit) = machine.settings_of(pid)
        expect bits == 0x1 and needed <= limit <= most
        dumps.push(limit)
      }
    }

    expect largest(dumps, crashes) <= usable
    shown = copy rows(runs[0].stdout())[earlier_rows..]
    expect shown == needs.keys().filter(pid => not kept.has(pid))
      or (is_later_round and machine.tool_calls().size == earlier_calls and shown == [])
  })
}
