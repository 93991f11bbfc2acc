// Looks after the children that are born while their parents' settings are being changed.
import tasks
import ./change { Capped, Target, Trouble }
import ./family { Tree }
import ./process { Identity, Pid, Settings }

pub type Latecomers {
  pub readonly surveyed: List<Identity>,    // these aren't late, whether they're planned or not
  pub readonly targets: List<Target> = [],  // the late children of processes that have a plan
  bystanders: List<Identity> = [],          // those of processes that are passed over
}

pub fn Latecomers.new(surveyed: [Identity]) -> Latecomers { Latecomers { surveyed } }

pub fn Latecomers.found(self) -> List<Identity> { identities(@targets) + @bystanders }

fn Latecomers.known(self) -> Set<Identity> { Set.of(@surveyed + @found()) }

fn identities(targets: [Target]) -> List<Identity> { targets.map(target => target.identity) }

pub spec fn Latecomers.is_new(self, target: Target) -> Bool {
  not @surveyed.has(target.identity) and every each in @targets { each.identity != target.identity }
}

// `inherited` are the settings that it was found with, if they could be read.
data Child { target: Target, inherited: Settings? }

// Whether it wasn't surveyed, and has the plan of one of `elders`.
pub spec fn is_late_heir(target: Target, elders: [Target], surveyed: [Identity]) -> Bool {
  not surveyed.has(target.identity) and any elder in elders {
    target.planned == elder.planned and target.needs == elder.needs
  }
}

// Gives the servers' late children their plans, and returns those that were capped.
//
// Once a process has its plan, its children inherit that. So this looks for each one's children
// just once, and ends however fast they're born.
pub fn Latecomers.hand_down_plans(edit self, servers: [Target]) -> List<Capped> {
  claim @surveyed == old @surveyed
  claim if servers.is_empty() { succeeds and change.set never called and self == old self }
  claim before change.set(target, wanted) {
    is_late_heir(target, servers, old @surveyed) and target.is_safe_with(wanted)
  }

  claim if succeeds {
    every capped in result { not @surveyed.has(capped.target.identity) }
  }

  // An undo will know of each one that it tried to change.
  claim every change.set(target, _) returned _ { @targets.has(target) }
  claim every change.set(target, _) failed _ { @targets.has(target) }
  claim every target in @targets {
    (old @targets).has(target) or not @surveyed.has(target.identity)
  }

  var capped = List<Capped>(), parents = copy servers
  while not parents.is_empty() {
    invariant every parent in parents {
      any server in servers {
        parent.planned == server.planned and parent.needs == server.needs
      }
    }

    invariant every change.set(target, _) returned _ { @targets.has(target) }
    invariant every change.set(target, _) failed _ { @targets.has(target) }

    children = @adopt(parents, read_tree_after_forks(identities(parents)))
    for child in children {
      invariant every change.set(target, _) returned _ { @targets.has(target) }
      invariant every change.set(target, _) failed _ { @targets.has(target) }

      prove @targets.has(child.target)
      prove is_late_heir(child.target, servers, @surveyed)
      if change.give_plan(child.target) is :capped(hard_limit) {
        capped.push(Capped { target: child.target, hard_limit })
      }
    }

    parents =
      children.filter(child => child.inherited != child.target.planned).map(child => child.target)
  }

  capped
}

// Once the `restored` processes have their original settings back, this does the same for any
// children that inherited their plans meanwhile. Returns those that may still have them.
pub fn Latecomers.take_back_plans(edit self, restored: [Target]) -> List<Trouble> {
  claim before change.set(target, wanted) {
    wanted == target.original and (old self).is_new(target)
  }

  var unrestored = List<Trouble>(), parents = copy restored, searched = @surveyed + @found()
  while not parents.is_empty() {
    tree = read_tree_after_forks(searched) catch trouble { return unrestored + [trouble] }
    children = @adopt(parents, tree)
    @note_bystanders(searched, tree)
    parents =
      children.filter(child => child.inherited != child.target.original).map(child => child.target)
    unrestored.append(change.restore_each(parents))
    searched = identities(parents)
  }

  unrestored
}

// Returns the children of `parents` that are new, and keeps them as targets.
fn Latecomers.adopt(edit self, parents: [Target], tree: Tree) -> List<Child> {
  claim @surveyed == old @surveyed
  claim @targets == old @targets + result.map(child => child.target)
  claim every child in result {
    (old self).is_new(child.target) and is_late_heir(child.target, parents, @surveyed)
  }

  known = @known()
  prove every identity in @surveyed { known.has(identity) }
  prove every target in @targets { known.has(target.identity) }
  var children = List<Child>()
  for parent in parents {
    invariant every child in children {
      not known.has(child.target.identity) and any elder in parents {
        child.target.planned == elder.planned and child.target.needs == elder.needs
      }
    }

    for identity in tree.children_of(parent.identity) {
      if not known.has(identity) { children.push(Child.of(parent, identity)) }
    }
  }

  @targets += children.map(child => child.target)
  children
}

// The children of a process that's passed over have no plan to lose, but `watch` has to cover them.
fn Latecomers.note_bystanders(edit self, parents: [Identity], tree: Tree) {
  known = @known()
  @bystanders += parents
    .flat_map(each => tree.children_of(each))
    .filter(each => not known.has(each))
}

// A late child isn't measured. It's taken to need what its parent does, and has the same plan.
fn Child.of(parent: Target, identity: Identity) -> Child {
  claim result.target.identity == identity
  claim result.target.planned == parent.planned and result.target.needs == parent.needs

  // Changing the child reads these again, and reports any failure.
  inherited = some(process.read_settings(identity.pid)) catch _ { none }
  original = without_plan(parent, identity.pid, inherited else parent.planned)
  Child {
    target: Target {
      identity,
      is_listed: false,
      needs: parent.needs,
      original,
      planned: parent.planned,
    },
    inherited,
  }
}

// What a child would have had without this run. It may have been born between its parent's two
// changes, or have chosen a setting itself. Its parent may have inherited the whole plan, and then
// been given less.
fn without_plan(parent: Target, child: Pid, inherited: Settings) -> Settings {
  planned = parent.planned
  given = parent.fit_under(most_allowed(parent.identity.pid, planned.limit)) else planned
  var settings = inherited
  if inherited.filter == planned.filter or inherited.filter == given.filter {
    settings.filter = parent.original.filter
  }

  if inherited.limit == planned.limit or inherited.limit == given.limit {
    settings.limit = most_allowed(child, parent.original.limit)
  }

  settings
}

// Lowers `limit` to the process's hard limit. If that can't be read, the change will report it.
fn most_allowed(pid: Pid, limit: u64) -> u64 {
  hard = process.read_hard_limit(pid) catch _ { return limit }
  min(limit, hard)
}

fn read_tree_after_forks(parents: [Identity]) -> Tree {
  wait_for_forks(parents)
  Tree.read() catch e {
    fail Trouble { pid: parents[0].pid, reason: "can't look for its children: {e.message()}" }
  }
}

// A fork copies the settings before the memory, and /proc shows the child only at the end. Reading
// the parent's map waits for the memory, which can take long, and the pause is for the short rest.
fn wait_for_forks(parents: [Identity]) {
  for parent in parents { process.wait_for_map(parent.pid) }
  _ = tasks.sleep(20ms)
}
