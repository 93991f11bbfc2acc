// Keeps track of the listed processes and their descendants.
import unix
import ./measured { Measured }
import ./process { Entry, Identity }

// `others` are the descendants that aren't listed, by rising ID.
pub type Family { pub readonly listed: List<Identity>, pub readonly others: List<Identity> }

pub fn Family.of(listed: [Measured], others: [Measured]) -> Family {
  Family {
    listed: listed.map(measured => measured.identity()),
    others: others.map(measured => measured.identity()),
  }
}

// Finds the descendants of the listed processes.
pub fn Family.find(listed: [Measured]) -> Family {
  var family = Family.of(listed, [])
  family.refresh()
  family
}

pub fn Family.is_empty(self) -> Bool { @listed.is_empty() and @others.is_empty() }

// Adds the descendants of every member.
pub fn Family.refresh(edit self) { @add(Tree.read().descendants(@listed + @others)) }

pub fn Family.drop_exited(edit self) {
  @listed.retain(member => not member.is_gone())
  @others.retain(member => not member.is_gone())
}

pub fn Family.add(edit self, descendants: [Identity]) {
  @others =
    Set.of(@others + descendants).difference(Set.of(@listed)).keys().sorted_by(member => member.pid)
}

// Measures those that are still running.
pub fn measure_running(members: [Identity]) -> List<Measured> {
  claim if succeeds {
    every measured in result {
      members.has(measured.identity()) and measured.estimates.is_monotonic()
    }
  }

  claim if succeeds {
    every member in members {
      Measured.if_running(member) returned none
        or any measured in result { measured.identity() == member }
    }
  }

  var found = List<Measured>()
  for member in members {
    if Measured.if_running(member) is some(measured) { found.push(measured) }
  }

  found
}

// Which processes on this machine are whose children.
pub type Tree { children: Map<Identity, List<Identity>> }

// Leaving this program out cuts off all that it starts too.
pub fn Tree.read() -> Tree {
  own = unix.Process.pid()
  Tree.of(process.list_all().filter(entry => entry.identity.pid != own))
}

fn Tree.of(entries: [Entry]) -> Tree {
  owners = Map.of(entries, entry => (Int(entry.identity.pid), entry.identity))
  var children = Map<Identity, List<Identity>>()
  for entry in entries {
    parent = owners.get(entry.parent) else continue

    // The entries are read one by one, so the parent's ID may have had a new owner by its turn.
    if parent.start_time <= entry.identity.start_time {
      children.get_or_insert(parent, []).push(entry.identity)
    }
  }

  Tree { children }
}

pub fn Tree.children_of(self, parent: Identity) -> List<Identity> { @children.get(parent) else [] }

// Each is there once, and none of `roots` is.
fn Tree.descendants(self, roots: [Identity]) -> List<Identity> {
  var seen = Set.of(roots), waiting = copy roots, found = List<Identity>()
  while waiting.pop() is some(parent) {
    for child in @children_of(parent) {
      if seen.has(child) { continue }
      seen.add(child)
      waiting.push(child)
      found.push(child)
    }
  }

  found
}
