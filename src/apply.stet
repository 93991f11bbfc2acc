// Gives every process its planned settings, or else puts the old ones back.
import io
import ./change { Capped, Fate, Target, Trouble }
import ./latecomers { Latecomers, is_late_heir }
import ./process { Identity, Pid }

pub data Changes {
  targets: List<Target>,
  surveyed: List<Identity>,  // the targets, and those that are passed over
  covers_children: Bool,
}

// What became of the processes that didn't get their whole plan, and who was born meanwhile.
pub data Outcome {
  exited: List<Pid> = [],
  capped: List<Capped> = [],
  late_children: List<Identity> = [],
}

// `unrestored` lists the processes that may not have their old settings back.
pub data Abandoned { cause: Trouble, unrestored: List<Trouble>, late_children: List<Identity> }

pub fn Outcome.is_capped(self, identity: Identity) -> Bool {
  @capped.any(each => each.target.identity == identity)
}

fn Outcome.excuses(self, target: Target) -> Bool {
  @exited.has(target.identity.pid) or @is_capped(target.identity)
}

fn Outcome.note(edit self, target: Target, fate: Fate) {
  match fate {
    :has_plan => {}
    :capped(hard_limit) => @capped.push(Capped { target, hard_limit })
    :exited => @exited.push(target.identity.pid)
  }
}

// Keeps other runs from mixing their plans with ours, until the result is dropped. Every user can
// lock the folder itself, while a file in it would belong to whoever ran first.
pub fn wait_for_turn() -> io.Lock { io.lock("/run/lock/") }

spec fn are_all_found_set(targets: [Target], outcome: Outcome) -> Bool {
  every target in targets {
    outcome.exited.has(target.identity.pid)
      or outcome.is_capped(target.identity)
      or target.was_found_with_plan()
  }
}

// Whether each process that's noted was seen to have exited, or to have lowered its hard limit,
// unless it's a late child.
spec fn is_borne_out(outcome: Outcome, changes: Changes) -> Bool {
  every pid in outcome.exited {
    any Identity.has_exited(identity) returned true { identity.pid == pid }
  }
    and every capped in outcome.capped {
      not changes.surveyed.has(capped.target.identity)
        or (changes.targets.has(capped.target) and capped.target.was_capped_at(capped.hard_limit))
    }
}

// Workers come and go, and those that aren't listed may lower their own hard limits. The others
// still fit when they do.
pub fn carry_out(changes: Changes) -> Outcome {
  spec targets = changes.targets
  claim never uses programs except [change.set]

  // A process is only ever given its own part of the plan, or its old settings. One that isn't
  // listed may be given less. One that wasn't surveyed may be given a listed process's part, but
  // only with --children. One that's passed over is given nothing.
  claim before change.set(target, wanted) {
    if targets.has(target) {
      wanted == target.original or target.is_safe_with(wanted)
    } else {
      changes.covers_children
        and not changes.surveyed.has(target.identity)
        and (wanted == target.original
          or (is_late_heir(target, targets.filter(each => each.is_listed), changes.surveyed)
            and target.is_safe_with(wanted)))
    }
  }

  // On success, each planned process's change took effect, unless it had exited or was capped.
  // Without --children, there was just one for each.
  claim if succeeds and not changes.covers_children and targets.all(target => target.is_listed) {
    change.set.calls.size == targets.size
  }

  claim if succeeds {
    every target in targets {
      change.set(target, target.planned) returned _
        or result.is_capped(target.identity)
        or (result.exited.has(target.identity.pid) and target.was_found_gone())
    }
  }

  // No later change undid it: after each one, every process was found to have its part of the plan.
  claim if succeeds {
    after change.set(_, _) returned _ { are_all_found_set(targets, result) }
  }

  claim if succeeds {
    after change.set(_, _) failed _ { are_all_found_set(targets, result) }
  }

  claim if succeeds { is_borne_out(result, changes) }

  // It gives up only for a change that failed or didn't last, and names that process.
  claim if fails abandoned {
    Latecomers.hand_down_plans failed abandoned.cause or any target in targets {
      target.identity.pid == abandoned.cause.pid
        and (change.give_plan(target) failed _ or change.confirm(target) failed _)
    }
  }

  // A failure restores every process that we tried to change, and then changes nothing more.
  claim before undo(touched, _, _) {
    every change.set(target, _) returned _ { touched.has(target) }
  }

  claim before undo(touched, _, _) {
    every change.set(target, _) failed _ { touched.has(target) }
  }

  claim before change.set(_, _) { not undo returned _ }
  claim if fails abandoned {
    last undo returned unrestored and abandoned.unrestored == unrestored
  }

  // Every planned process then has its old settings, even one whose turn hadn't come, or is named.
  claim if fails abandoned {
    every target in targets { target.is_accounted_for(abandoned.unrestored) }
  }

  var outcome = Outcome {}, late = Latecomers.new(changes.surveyed)
  {
    for target in changes.targets {
      invariant every change.set(tried, _) returned _ { changes.targets.has(tried) }
      invariant every change.set(tried, _) failed _ { changes.targets.has(tried) }

      outcome.note(target, change.give_plan(target))
    }

    if changes.covers_children {
      outcome.capped += late.hand_down_plans(changes.targets.filter(target => target.is_listed))
    }

    confirm_all(changes.targets, edit outcome)
  } catch cause {
    unrestored = undo(changes.targets + late.targets, changes.covers_children, edit late)
    fail Abandoned { cause, unrestored, late_children: late.found() }
  }

  outcome.late_children = late.found()
  outcome
}

// A change can reach other processes too, since those that share an address space share a filter.
fn confirm_all(targets: [Target], edit outcome: Outcome) {
  claim if succeeds { are_all_found_set(targets, outcome) }
  claim every pid in (old outcome).exited { outcome.exited.has(pid) }
  claim every pid in outcome.exited {
    (old outcome).exited.has(pid)
      or any Identity.has_exited(identity) returned true { identity.pid == pid }
  }

  claim every capped in (old outcome).capped { outcome.capped.has(capped) }
  claim every capped in outcome.capped {
    (old outcome).capped.has(capped)
      or (targets.has(capped.target) and capped.target.was_capped_at(capped.hard_limit))
  }

  claim if fails trouble {
    any target in targets {
      target.identity.pid == trouble.pid and change.confirm(target) failed _
    }
  }

  for target in targets {
    if not outcome.excuses(target) { outcome.note(target, change.confirm(target)) }
  }
}

// Restores the processes, and then any children that inherited the plan meanwhile.
fn undo(touched: [Target], covers_children: Bool, edit late: Latecomers) -> List<Trouble> {
  claim before change.set(target, wanted) {
    wanted == target.original
      and (touched.has(target) or (covers_children and (old late).is_new(target)))
  }

  claim every target in touched { target.is_accounted_for(result) }

  unrestored = change.restore_each(touched)
  if covers_children { unrestored + late.take_back_plans(touched) } else { unrestored }
}
