// What `watch` does from round to round, and how it ends.
import unix
import server/scenarios { becomes_true, main_host, run_command, start_command, wait, write_file }
import ../machine { mib, unlimited }
import ../main { with_tool }
import ./helpers { add_server, largest, rows, start_watching, untouched, watch_command }

type Heap = Int where 1 <= it <= 150
type Step = forks | grows(Heap) | exits | loses_its_id | sets_limit(Heap) | idles
type Steps = List<(u8, Step)> where it.size <= 8

// Whether every dump would be whole, and any two fit, counting a worker that server 20 starts
// later.
fn is_family_safe(heaps: Map<Int, Int>) -> Bool {
  var limits = List<Int>()
  for pid, heap in heaps {
    (bits, limit) = machine.settings_of(pid)
    cache = if (bits & 0x2) != 0 { 64 } else { 0 }
    if bits % 2 == 0 or limit < 16384 + (heap + cache + 5) * mib { return false }
    limits.grow_by(if pid == 20 { 2 } else { 1 }, limit)
  }

  largest(limits, 2) <= 200 * mib
}

test "watch ends as apply does if its first round fails" with scenarios {
  with_tool(() => {
    refused = run_command("watch --budget 1M 11")
    expect refused.exit_code == 1 and refused == run_command("apply --children --budget 1M 11")
    for call in [0, 1] { machine.inject(call, :refuse) }
    failed = run_command("watch --budget 1G 11")
    expect failed.exit_code == 3 and failed == run_command("apply --children --budget 1G 11")
  })
}

test "watch follows a server as its workers come, grow and go" with scenarios {
  with_tool(() => {
    watching = start_watching()
    machine.fork(20, 23)
    machine.write_map(21, heap: 11 * mib, cache: 64 * mib)
    wait(10s)
    expect machine.tool_calls().size == 6 and rows(watching.stdout()).size == 3

    machine.write_map(21, heap: 61 * mib, cache: 64 * mib)
    wait(2s)
    expect machine.tool_calls().size == 6
    wait(3s)
    expect rows(watching.stdout())[3..] == [20, 21, 22, 23] and watching.stderr() == ""
    expect [20, 21, 22, 23].map(pid => machine.settings_of(pid))
      == [70, 130, 70, 70].map(limit => (0x3, limit * mib))

    machine.write_map(21, heap: 261 * mib, cache: 64 * mib)
    wait(15s)
    for pid in [21, 20] { machine.exit(pid) }
    for pid in [22, 23] { machine.set_parent(pid, 1) }
    wait(10s)
    expect watching.stderr().lines().size == 2 and watching.stderr().contains("short by 62.0 MiB")
    expect machine.tool_calls().size == 10 and rows(watching.stdout()).size == 7

    for pid in [22, 23] {
      expect watching.exit_code() is none
      machine.exit(pid)
      wait(5s)
    }

    expect watching.exit_code() == 0
  })
}

test "a limit that's only above the file size limit still serves" with scenarios {
  with_tool(() => {
    watching = start_watching(each("", "--max-limit 100M"))
    machine.write_limits(21, soft: 100 * mib, file_size: 80 * mib)
    wait(5s)
    expect machine.tool_calls().size == 6 and rows(watching.stdout()).size == 3
  })
}

test "each round measures the free space" with scenarios {
  with_tool(() => {
    watching = start_watching("--disk .")
    main_host().edit_disk(disk => { disk.free_bytes = 150 * mib })
    wait(10s)
    for pid in 20..=22 { expect machine.settings_of(pid) == (0x3, 75 * mib) }
    expect watching.stderr()
      == "corefit: warning: the budget is lowered to the 150.0 MiB that's free in .\n"
  })
}

test "a failed change is undone and reported once, and tried again in each round" with scenarios {
  with_tool(() => {
    watching = start_watching()
    machine.write_map(21, heap: 61 * mib, cache: 64 * mib)
    for call in [7, 10] { machine.inject(call, :refuse) }
    wait(10s)
    for pid in 20..=22 { expect machine.settings_of(pid) == (0x3, 100 * mib) }
    wait(5s)
    expect machine.settings_of(21) == (0x3, 130 * mib) and rows(watching.stdout()).size == 6
    expect watching.stderr()
      == "corefit: can't change process 21: not permitted\n  every process has its old settings\n"
  })
}

test "a warning is printed again only after a round without it" with scenarios {
  with_tool(() => {
    watching = start_watching()
    for (pattern, count) in [("core", 1), ("core", 1), ("core.%p", 1), ("core", 2), ("core", 2)] {
      write_file("/proc/sys/kernel/core_pattern", pattern)
      wait(5s)
      expect watching.stderr().lines().size == count
    }
  })
}

test "an orphan that only a failed round saw stays covered, with its own children" with scenarios {
  with_tool(() => {
    watching = start_watching()
    machine.fork(20, 23)
    write_file("/proc/20/smaps", "nonsense\n")
    wait(10s)
    expect watching.stderr() == "corefit: can't understand /proc/20/smaps, line 1\n"

    // A stranger gets the server's ID, and starts a child.
    for pid in 21..=23 { machine.set_parent(pid, 1) }
    machine.add_worker(20, heap: mib, cache: mib)
    machine.fork(20, 30)
    for pid in [20, 30] { machine.reuse_id(pid) }
    machine.fork(23, 24)
    machine.write_limits(24, soft: unlimited)
    wait(5s)
    expect rows(watching.stdout())[3..] == [21, 22, 23, 24]
    expect machine.settings_of(24) == (0x3, 100 * mib)
    for pid in [20, 30] { expect machine.settings_of(pid) == untouched }
  })
}

test "a child that was born during a round stays covered if its server exits" with scenarios {
  with_tool(() => {
    machine.schedule_fork(0, 20)
    watching = start_watching()
    machine.set_parent(100, 1)
    for pid in 20..=22 { machine.exit(pid) }
    machine.write_map(100, heap: 61 * mib, cache: 64 * mib)
    wait(5s)
    expect watching.exit_code() is none and machine.settings_of(100) == (0x3, 200 * mib)
  })
}

test "a child that was born during a failed round stays covered, even if its parent is passed over"
    with scenarios {
  parent = each(20, 22)
  with_tool(() => {
    watching = start_watching("--max-limit 100M")
    machine.write_map(22, heap: 101 * mib, cache: 64 * mib)
    machine.write_limits(21, soft: 0)
    machine.schedule_fork(6, parent)
    machine.inject(6, :refuse)
    wait(5s)
    expect watching.stderr().ends_with("every process has its old settings\n")
    expect machine.settings_of(106) == (0x3, 100 * mib)

    machine.set_parent(106, 1)
    for pid in 20..=22 { machine.exit(pid) }
    machine.write_map(106, heap: mib, cache: 64 * mib)
    machine.write_limits(106, soft: 0)
    wait(5s)
    expect watching.exit_code() is none and machine.settings_of(106) == (0x3, 100 * mib)
  })
}

test "other runs take their turn between rounds, and watch mends what they leave" with scenarios {
  with_tool(() => {
    watching = start_watching()
    expect run_command("apply --budget 1G 21").exit_code == 0
    expect machine.settings_of(21) == (0x13, 1024 * mib)
    wait(5s)
    expect machine.settings_of(21) == (0x3, 100 * mib)

    // The next round has to wait, and a signal doesn't.
    machine.inject(machine.tool_calls().size, :hang)
    slow = start_command("apply --budget 1G 11")
    machine.write_limits(21, soft: 0)
    wait(10s)
    watching.signal(:term)
    expect watching.wait_for_exit(1s) == 0 and watching.stderr() == ""
    expect machine.settings_of(21) == (0x3, 0) and slow.wait_for_exit(1m) == 3
  })
}

test "a signal ends watch with 0 once its changes are over, however often it's sent"
    with scenarios {
  signal = each(unix.SignalKind.int, :quit, :term, :hup)
  (call, limits) = each((0, [100, 100, 100]), (5, [100, 100, 100]), (7, [70, 130, 70]))
  with_tool(() => {
    add_server()
    machine.inject(call, :take_seconds)
    watching = start_command("{watch_command} --every 1")
    if call >= 6 {
      expect becomes_true(1s, () => watching.stdout() != "")
      machine.write_map(21, heap: 61 * mib, cache: 64 * mib)
    }

    expect becomes_true(2s, () => machine.tool_calls().size == call + 1)
    for _ in 0..2 {
      watching.signal(signal)
      wait(1s)
    }

    expect watching.wait_for_exit(4s) == 0 and watching.stderr() == ""
    expect watching.stdout().count("Worst case") == call / 6 + 1
    for at, limit in limits { expect machine.settings_of(20 + at) == (0x3, limit * mib) }
  })
}

test "whatever a family does, each round leaves it safe, with no needless change" (steps: Steps)
    with scenarios {
  with_tool(() => {
    watching = start_watching("--headroom 5M")
    var heaps = Map.of_pairs([(20, 1), (21, 1), (22, 1)])
    for at, (choice, step) in steps {
      pid = heaps.keys()[choice % heaps.size]
      match step {
        :forks => {
          machine.fork(pid, 23 + at)
          heaps[23 + at] = heaps[pid]
        }
        :grows(heap) => {
          machine.write_map(pid, heap: heap * mib, cache: 64 * mib)
          heaps[pid] = heap
        }
        :exits => machine.exit(pid)
        :loses_its_id => {
          machine.fork(11, pid)
          machine.reuse_id(pid)
        }
        :sets_limit(limit) => machine.write_limits(pid, soft: limit * mib)
        :idles => {}
      }

      heaps.retain((member, _) => not machine.is_gone(member))
      was_safe = is_family_safe(heaps)
      filters = heaps.keys().map(member => machine.settings_of(member).0)
      earlier = machine.tool_calls().size
      wait(5s)

      calls = copy machine.tool_calls()[earlier..]
      expect calls.all(call => heaps.any((member, _) => call.ends_with(" {member}")))
      expect watching.exit_code() == if heaps.is_empty() { some(0) } else { none }
      if heaps.is_empty() { return }

      smallest = (
        heaps.values()
          + heaps.filter_map((member, heap) => if member == 20 { some(heap) } else { none })
      ).map(heap => 16384 + (heap + 5) * mib)
      if largest(smallest, 2) > 200 * mib {
        expect calls == []
        continue
      }

      expect is_family_safe(heaps)
      if was_safe and filters == heaps.keys().map(member => machine.settings_of(member).0) {
        expect calls == []
      }
    }
  })
}
