import printf
import ./classes { ReadOnlyShare }
import ./estimate { Estimates }
import ./filter { Filter }
import ./planner { Candidate }
import ./process { Identity, Pid, Settings }

// What's kept of a process once its regions have been added up.
pub data Measured {
  pid: Pid,
  start_time: u64,
  name: Text,
  is_undumpable: Bool,
  read_only_shares: List<ReadOnlyShare> = [],
  settings: Settings,
  ceiling: u64,
  file_size_limit: u64 = process.unlimited,
  estimates: Estimates,
  is_passed_over: Bool = false,  // if so, this is only its stand_in
}

pub spec fn Measured.is_real(self) -> Bool { @estimates.is_monotonic() and not @is_passed_over }

pub fn Measured.of(pid: Pid) -> Measured {
  claim if succeeds { result.pid == pid and result.is_real() }
  claim if succeeds {
    last process.inspect(asked) returned snapshot
      and asked == pid
      and result.start_time == snapshot.start_time
      and result.estimates == Estimates.of(snapshot)
  }

  claim if succeeds {
    last process.read_settings(asked) returned settings
      and asked == pid
      and result.settings == settings
  }

  claim if succeeds {
    last process.read_ceiling(asked) returned ceiling and asked == pid and result.ceiling == ceiling
  }

  snapshot = process.inspect(pid)
  Measured {
    pid,
    start_time: snapshot.start_time,
    name: printf.replace_control_chars(snapshot.name),
    is_undumpable: snapshot.is_undumpable,
    read_only_shares: snapshot.regions.filter_map(
      region => classes.read_only_share(region, snapshot.dax_devices)
    ),
    // In this order, a worker that lowers both its limits meanwhile never has the soft one above.
    ceiling: process.read_ceiling(pid),
    settings: process.read_settings(pid),
    file_size_limit: process.read_file_size_limit(pid),
    estimates: Estimates.of(snapshot),
  }
}

// Returns none if the process has exited, even if another has its ID.
pub fn Measured.if_running(wanted: Identity) -> Measured? {
  claim if succeeds and result is some(measured) {
    measured.identity() == wanted
      and measured.is_real()
      and any Measured.of(_) returned found { found == measured }
  }

  measured = Measured.of(wanted.pid) catch e {
    if wanted.is_gone() { return none }
    fail e
  }

  if measured.identity() == wanted { measured } else { none }
}

pub fn Measured.identity(self) -> Identity { Identity { pid: @pid, start_time: @start_time } }

// Whether these are the `measured` processes, with `headroom` in whole pages in every estimate.
pub spec fn with_headroom(processes: [Measured], measured: [Measured], headroom: Size) -> Bool {
  processes.size == measured.size and every at, each in processes {
    each == Measured { ..measured[at], estimates: each.estimates }
      and each.estimates.is_grown_from(measured[at].estimates, headroom)
  }
}

// A limit below the estimate would cut off the stack. So `max_limit` bounds what a dump keeps as
// well as its limit, just as the process's own limits do.
pub fn Measured.candidate(self, max_limit: u64) -> Candidate {
  Candidate { estimates: @estimates, ceiling: min(@ceiling, max_limit) }
}

// Whether no settings would give it a whole dump.
pub fn Measured.is_oversized(self, max_limit: u64) -> Bool {
  @estimates.under(filter.essential) > min(@ceiling, max_limit)
}

// Whether this counts as one dump of the most that `real` can write with the limits that it has,
// in whole pages, and has nothing that a plan could add or change.
pub spec fn Measured.stands_in_for(self, real: Measured) -> Bool {
  @is_passed_over
    and @identity() == real.identity()
    and @estimates.page_size == real.estimates.page_size
    and @ceiling % @estimates.page_size == 0
    and 0 <= @ceiling - min(real.settings.limit, real.ceiling) < @estimates.page_size
    and @settings == Settings { filter: filter.essential, limit: @ceiling }
    and @estimates.kinds.bits == 0
    and every kept: Filter { @estimates.under(kept) == @ceiling }
}

// What a plan sees of a process that's passed over: a dump that fills the limit that it has,
// whatever the filter, and settings that already suit that. They're never set or shown.
pub fn Measured.stand_in(self) -> Measured {
  claim result.stands_in_for(self)

  // The kernel pads a dump to a whole page, and writes none at all under a limit of 0.
  bytes = Size(Size(min(@settings.limit, @ceiling)).round_up(@estimates.page_size))
  Measured {
    pid: @pid,
    start_time: @start_time,
    name: @name,
    is_undumpable: false,
    settings: Settings { filter: filter.essential, limit: u64(bytes) },
    ceiling: u64(bytes),
    estimates: Estimates {
      by_filter: List.filled(filter.filter_count, bytes),
      kinds: Filter { bits: 0 },
      reserved: if bytes == 0 { 0 } else { @estimates.reserved },
      page_size: @estimates.page_size,
    },
    is_passed_over: true,
  }
}

// How long the dump could be, if all the reserved space were in it as holes.
pub fn Measured.longest_dump(self, kept: Filter) -> Int {
  Int(@estimates.under(kept)) + @estimates.reserved
}

// A process that's listed twice can still only crash once.
pub fn measure(pids: [Pid]) -> List<Measured> {
  claim if succeeds {
    every measured in result { measured.is_real() }
  }

  claim if succeeds {
    every pid in pids {
      any measured in result { measured.pid == pid }
    }
  }

  claim if succeeds {
    every measured in result { pids.has(measured.pid) }
  }

  claim if succeeds {
    every j in 0..result.size {
      every i in 0..j { result[i].pid != result[j].pid }
    }
  }

  // They're in the order that I first listed them, which decides who gets a kind that's scarce.
  claim if succeeds {
    every j in 0..result.size {
      every i in 0..j {
        (pids.find(result[i].pid) else 0) < (pids.find(result[j].pid) else 0)
      }
    }
  }

  claim if succeeds {
    every measured in result {
      any Measured.of(_) returned found { found == measured }
    }
  }

  distinct = Set.of(pids).keys()
  processes = distinct.map(pid => Measured.of(pid))

  // A Set's keys are all different, and the search is slow to get there without this step.
  prove every at, measured in processes { measured.pid == distinct[at] }
  processes
}
