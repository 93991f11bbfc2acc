// Measures a process.
import printf
import ./classes { ReadOnlyShare }
import ./estimate { Estimates }
import ./process { Identity, Pid, Settings }

// What was read of a process, with its regions added up. Every field is a fact.
pub data Measured {
  pid: Pid,
  start_time: u64,
  name: Text,
  is_undumpable: Bool,
  read_only_shares: List<ReadOnlyShare> = [],
  settings: Settings,
  hard_limit: u64,
  file_size_limit: u64 = process.unlimited,
  estimates: Estimates,
}

pub fn Measured.of(pid: Pid) -> Measured {
  claim if succeeds { result.pid == pid and result.estimates.is_monotonic() }
  claim if succeeds {
    last process.inspect(asked) returned snapshot
      and asked == pid
      and result.start_time == snapshot.start_time
      and result.estimates == Estimates.of(snapshot)
  }

  claim if succeeds {
    last process.read_settings(asked) returned settings
      and asked == pid
      and result.settings == settings
  }

  claim if succeeds {
    last process.read_hard_limit(asked) returned hard and asked == pid and result.hard_limit == hard
  }

  claim if succeeds {
    last process.read_file_size_limit(asked) returned limit
      and asked == pid
      and result.file_size_limit == limit
  }

  snapshot = process.inspect(pid)
  Measured {
    pid,
    start_time: snapshot.start_time,
    name: printf.replace_control_chars(snapshot.name),
    is_undumpable: snapshot.is_undumpable,
    read_only_shares: snapshot.regions.filter_map(
      region => classes.read_only_share(region, snapshot.dax_devices)
    ),
    // In this order, a worker that lowers both its limits meanwhile never has the soft one above.
    hard_limit: process.read_hard_limit(pid),
    settings: process.read_settings(pid),
    file_size_limit: process.read_file_size_limit(pid),
    estimates: Estimates.of(snapshot),
  }
}

// Returns none if the process has exited, even if another has its ID.
pub fn Measured.if_running(wanted: Identity) -> Measured? {
  claim if succeeds and result is some(measured) {
    measured.identity() == wanted
      and measured.estimates.is_monotonic()
      and any Measured.of(_) returned found { found == measured }
  }

  measured = Measured.of(wanted.pid) catch e {
    if wanted.is_gone() { return none }
    fail e
  }

  if measured.identity() == wanted { measured } else { none }
}

pub fn Measured.identity(self) -> Identity { Identity { pid: @pid, start_time: @start_time } }

// The largest dump that it could write if we raised its soft limit. The limit on the size of any
// file cuts a dump short too.
pub fn Measured.ceiling(self) -> u64 { min(@hard_limit, @file_size_limit) }

// A process that's listed twice can still only crash once.
pub fn measure(pids: [Pid]) -> List<Measured> {
  claim if succeeds {
    every measured in result { measured.estimates.is_monotonic() }
  }

  claim if succeeds {
    every pid in pids {
      any measured in result { measured.pid == pid }
    }
  }

  claim if succeeds {
    every measured in result { pids.has(measured.pid) }
  }

  claim if succeeds {
    every j in 0..result.size {
      every i in 0..j { result[i].pid != result[j].pid }
    }
  }

  // They're in the order that I first listed them, which decides who gets a kind that's scarce.
  claim if succeeds {
    every j in 0..result.size {
      every i in 0..j {
        (pids.find(result[i].pid) else 0) < (pids.find(result[j].pid) else 0)
      }
    }
  }

  claim if succeeds {
    every measured in result {
      any Measured.of(_) returned found { found == measured }
    }
  }

  distinct = Set.of(pids).keys()
  processes = distinct.map(pid => Measured.of(pid))

  // A Set's keys are all different, and the search is slow to get there without this step.
  prove every at, measured in processes { measured.pid == distinct[at] }
  processes
}
