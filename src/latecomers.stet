// Finds the children that were born after their parents were measured.
import tasks
import ./family { Tree }
import ./measured { Measured }
import ./process { Pid, Settings }

// A process that passes its settings on. A latecomer is taken to be like its parent, so it has the
// same estimates and plan. `measured.settings` are what it would have had without this run, and
// `inherited` are what a latecomer was found with, if they could be read.
pub data Member { measured: Measured, planned: Settings, inherited: Settings? = none }

pub spec fn is_new(measured: Measured, known: [Member]) -> Bool {
  every member in known { member.measured.identity() != measured.identity() }
}

// Returns the children of `parents`, apart from those that are `known`.
pub fn find(parents: [Member], known: [Member]) -> List<Member> {
  claim if succeeds {
    every child in result {
      is_new(child.measured, known) and any parent in parents { child.planned == parent.planned }
    }
  }

  wait_for_forks(parents)
  tree = Tree.read()
  seen = Set.of(known.map(member => member.measured.identity()))
  var found = List<Member>()
  for parent in parents {
    for child in tree.children_of(parent.measured.identity()) {
      if seen.has(child) { continue }

      // Changing the child reads these again, and reports any failure.
      inherited = some(process.read_settings(child.pid)) catch _ { none }
      settings = parent.without_plan(inherited else parent.planned, hard_limit(child.pid))
      measured = Measured {
        ..parent.measured,
        pid: child.pid,
        start_time: child.start_time,
        settings,
      }

      found.push(Member { measured, planned: parent.planned, inherited })
    }
  }

  found
}

// One that can't be read is left for the change to report.
fn hard_limit(pid: Pid) -> u64 {
  process.read_hard_limit(pid) catch _ { process.unlimited }
}

// A child may have been born between its parent's two changes, or have chosen a setting itself. Its
// parent may have inherited the whole plan, and then been given less.
fn Member.without_plan(self, child: Settings, childs_hard_limit: u64) -> Settings {
  given = @measured.fit_under(@planned, hard_limit(@measured.pid)) else @planned
  var settings = child
  if child.filter == @planned.filter or child.filter == given.filter {
    settings.filter = @measured.settings.filter
  }

  if child.limit == @planned.limit or child.limit == given.limit {
    settings.limit = min(@measured.settings.limit, childs_hard_limit)
  }

  settings
}

// A fork copies the settings before the memory, and /proc shows the child only at the end. Reading
// the parent's map waits for the memory, which can take long, and the pause is for the short rest.
fn wait_for_forks(parents: [Member]) {
  for parent in parents { process.wait_for_map(parent.measured.pid) }
  _ = tasks.sleep(20ms)
}
