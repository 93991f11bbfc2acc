// Finds and measures the processes that a plan has to cover.
import unix
import ./family as families { Family }
import ./measured { Measured, measure }
import ./process { Identity, Pid }

// The rest of the program learns of --children from `covers_children`. Without it, there are no
// descendants.
pub data Survey { listed: List<Measured>, descendants: List<Measured>, covers_children: Bool }

// With --children, this run was all that I listed.
pub data OnlyItself { pid: Pid }

pub fn Survey.identities(self) -> List<Identity> {
  @listed.map(each => each.identity()) + @descendants.map(each => each.identity())
}

pub fn Survey.is_empty(self) -> Bool { @listed.is_empty() and @descendants.is_empty() }

// How many of the processes are allowed workers that aren't born yet.
pub fn Survey.servers(self) -> Size {
  if @covers_children { @listed.size } else { 0 }
}

pub spec fn Survey.is_monotonic(self) -> Bool {
  every measured in @listed { measured.estimates.is_monotonic() }
    and every measured in @descendants { measured.estimates.is_monotonic() }
}

// Whether `found` are just those of `members` that are running.
spec fn are_running(found: [Measured], members: [Identity]) -> Bool {
  every measured in found { members.has(measured.identity()) } and every member in members {
    Measured.if_running(member) returned none
      or any measured in found { measured.identity() == member }
  }
}

spec fn Survey.shows(self, family: Family) -> Bool {
  are_running(@listed, family.listed) and are_running(@descendants, family.others)
}

// Fails if a listed process isn't running.
pub fn Survey.of(pids: [Pid], covers_children: Bool) -> Survey {
  claim if succeeds {
    result.is_monotonic() and result.covers_children == covers_children
  }

  claim if succeeds and not covers_children {
    last measure(asked) returned measured
      and asked == pids
      and result.listed == measured
      and result.descendants.is_empty()
  }

  claim if succeeds and covers_children {
    last Family.find returned family and result.shows(family)
  }

  if not covers_children {
    return Survey { listed: measure(pids), descendants: [], covers_children }
  }

  own = unix.Process.pid()
  listed = measure(pids.filter(pid => pid != own))
  if listed.is_empty() { fail OnlyItself { pid: own } }
  family = Family.find(listed)
  Survey { descendants: families.measure_running(family.others), listed, covers_children }
}

// Measures the members that are still running, along with any new descendants.
pub fn Survey.again(edit family: Family) -> Survey {
  claim if succeeds {
    result.is_monotonic() and result.covers_children and result.shows(family)
  }

  // This comes first so that a new worker stays covered, even if the round fails.
  family.refresh()
  Survey {
    listed: families.measure_running(family.listed),
    descendants: families.measure_running(family.others),
    covers_children: true,
  }
}

pub fn Survey.family(self) -> Family { Family.of(@listed, @descendants) }
