// What `kinds`, `regions` and `estimate` show, and which processes can't be measured.
import server/scenarios { run_command, write_file }
import ../machine { mib }
import ../main { with_tool }
import ./helpers { apply_command, refusal }

test "kinds lists each bit of the filter" with scenarios {
  with_tool(() => {
    expect run_command("kinds").stdout.lines() == [
      "KIND          BIT  HOLDS",
      "private-anon    0  stacks, heap and a program's variables (always kept)",
      "shared-anon     1  shared caches: MAP_SHARED without a file, System V, memfd",
      "private-file    2  code, constants and other privately mapped files",
      "shared-file     3  files mapped with MAP_SHARED, including /dev/shm",
      "elf-headers     4  the first page of each program and library, for build IDs",
      "private-huge    5  private hugetlb pages",
      "shared-huge     6  shared hugetlb pages",
      "private-dax     7  privately mapped persistent memory",
      "shared-dax      8  shared persistent memory",
    ]
  })
}

test "regions gives the class of each region" with scenarios {
  with_tool(() => {
    expect run_command("regions 11").stdout.lines() == [
      "    ADDRESS       SIZE  CLASS         NAME",
      "     100000    1.0 MiB  private-file  /bin/db",
      "   40000000   10.0 MiB  private-anon  [heap]",
      "10000000000  100.0 MiB  shared-anon   /dev/zero (deleted)",
    ]
  })
}

test "estimate shows what each kind would cost" with scenarios {
  with_tool(() => {
    lines = run_command("estimate 11").stdout.lines().map(line => "{line}")
    expect lines[..5] == [
      "11 (db), core size limit: 0 B",
      "FILTER       DUMP  CONTENTS",
      "0x001    10.0 MiB  private-anon",
      "0x003   110.0 MiB  private-anon + shared-anon",
      "0x005    11.0 MiB  private-anon + private-file",
    ]
    expect lines[11..] == ["0x1ff   111.0 MiB  everything", "0x033   110.0 MiB  the current filter"]
  })
}

test "estimate ends a process's table with its total of reserved space" with scenarios {
  with_tool(() => {
    tables = [11, 12].map(pid => run_command("estimate {pid}").stdout)
    machine.reserve(11, 1024 * mib)
    machine.reserve(11, 512 * mib)
    line = "Reserved space may add up to 1.5 GiB of holes to a dump's length."
    expect run_command("estimate 11 12").stdout == "{tables[0]}{line}\n\n{tables[1]}"
    expect run_command("estimate --all-filters 11").stdout.lines().size == 1 + 512
  })
}

test "--all-filters has a row for each filter of each distinct process" with scenarios {
  with_tool(() => {
    listing = run_command("estimate --all-filters 11 12 11").stdout
    expect listing.lines().size == 1 + 2 * 512
    expect listing.contains("\n12\t0x011\t{30 * mib + 16384 + 4096}\n")
  })
}

test "a process that can't be measured is refused" with scenarios {
  with_tool(() => {
    expect run_command("regions 99")
      == refusal("process 99 isn't running, or has no memory of its own")
    machine.exit(11)
    expect run_command("regions 11")
      == refusal("process 11 isn't running, or has no memory of its own")
    write_file("/proc/12/status", "Name:\tdb\nTgid:\t13\nUid:\t0\t0\nThreads:\t2\n")
    expect run_command("regions 12") == refusal("12 is a thread of process 13")
    write_file("/proc/13/smaps", "nonsense\n")
    expect run_command("regions 13") == refusal("can't understand /proc/13/smaps, line 1")
  })
}

test "a process with a file that can't be understood stops the run" with scenarios {
  (name, text) = each(
    ("stat", "12 db\n"),
    ("status", "Name:\tdb\n"),
    ("limits", "Max core file size  0\n"),
    ("coredump_filter", "00000233\n"),
  )
  with_tool(() => {
    write_file("/proc/12/{name}", text)
    expect run_command(apply_command) == refusal("can't understand /proc/12/{name}")
    expect machine.tool_calls() == []
  })
}

test "a running process whose map is always empty is too fast to be read" with scenarios {
  with_tool(() => {
    write_file("/proc/11/smaps", "")
    expect run_command("regions 11")
      == refusal("process 11 replaces its threads or its program too fast to be read")
  })
}
