// Gives every process its new settings, or else puts the old ones back.
import io
import ./control { Refused }
import ./family { Family }
import ./latecomers { Member, is_new }
import ./measured { Measured }
import ./process { Identity, Pid, Settings }
import ./change { Trouble }

// `unrestored` lists the processes that may not have their old settings back.
pub data Abandoned { cause: Trouble, unrestored: List<Trouble> }

// What became of the processes that didn't get their whole plan. `capped` are the descendants whose
// hard limits turned out to be below it, each with that as its ceiling.
pub data Outcome { exited: List<Pid> = [], capped: List<Measured> = [] }

pub fn Outcome.is_capped(self, measured: Measured) -> Bool {
  @capped.any(each => each.identity() == measured.identity())
}

// Keeps other runs from mixing their plans with ours, until the result is dropped. Every user can
// lock the folder itself, while a file in it would belong to whoever ran first.
pub fn wait_for_turn() -> io.Lock { io.lock("/run/lock/") }

spec fn are_all_found_set(processes: [Measured], chosen: [Settings], outcome: Outcome) -> Bool {
  chosen.size == processes.size and every at, measured in processes {
    measured.is_passed_over
      or outcome.exited.has(measured.pid)
      or outcome.is_capped(measured)
      or any change.current_settings(asked) returned found {
        asked == measured and found == chosen[at]
      }
  }
}

spec fn is_late(measured: Measured, processes: [Measured]) -> Bool {
  every each in processes { each.identity() != measured.identity() }
}

// Whether `worker` is a measured descendant, whose hard limit was then found below its planned
// limit.
spec fn has_lowered_limit(
  worker: Measured,
  processes: [Measured],
  chosen: [Settings],
  listed: Size,
) -> Bool {
  chosen.size == processes.size and any at, measured in processes {
    at >= listed
      and measured.identity() == worker.identity()
      and worker.ceiling < chosen[at].limit
      and change.hard_limit(measured) returned worker.ceiling
  }
}

// Workers come and go, and those after the first `listed` may lower their own hard limits. The
// others still fit when they do. The late children of the first `servers` processes get their
// parents' settings, and join `family`.
pub fn change_all(
  processes: [Measured],
  chosen: [Settings],
  listed: Size,
  servers: Size,
  edit family: Family,
) -> Outcome {
  require servers <= chosen.size and chosen.size == processes.size
  claim never uses programs except [change.set]

  // A process is only ever given its own part of the plan, or its old settings. One that wasn't
  // measured may be given a server's part, and one that isn't listed may be given less. One that's
  // passed over is given nothing.
  claim before change.set(measured, wanted) {
    if is_late(measured, processes) {
      wanted == measured.settings
        or any at in 0..servers { measured.is_safe_with(wanted, chosen[at]) }
    } else {
      any at, each in processes {
        each == measured
          and not each.is_passed_over
          and (wanted == chosen[at]
            or wanted == each.settings
            or (at >= listed and each.is_safe_with(wanted, chosen[at])))
      }
    }
  }

  // Without --children, no other process is touched.
  claim before change.set(measured, _) {
    if servers == 0 and (old family).is_empty() { processes.has(measured) }
  }

  // On success, each planned process's change took effect, unless it had exited or was capped.
  // Without --children, there was just one for each.
  claim if succeeds and servers == 0 and listed == processes.size {
    change.set.calls.size == processes.count(measured => not measured.is_passed_over)
  }

  claim if succeeds {
    every at, measured in processes {
      measured.is_passed_over
        or result.is_capped(measured)
        or change.set(measured, chosen[at]) returned _
        or (result.exited.has(measured.pid)
          and Identity.has_exited(measured.identity()) returned true)
    }
  }

  // No later change undid it: after each one, every process was found to have its part of the plan.
  claim if succeeds {
    after change.set(_, _) returned _ { are_all_found_set(processes, chosen, result) }
  }

  claim if succeeds {
    after change.set(_, _) failed _ { are_all_found_set(processes, chosen, result) }
  }

  claim if succeeds {
    every pid in result.exited {
      any Identity.has_exited(identity) returned true { identity.pid == pid }
    }
  }

  claim if succeeds {
    every worker in result.capped {
      is_late(worker, processes) or has_lowered_limit(worker, processes, chosen, listed)
    }
  }

  // It gives up only for a change that failed or didn't last, and names that process.
  claim if fails abandoned {
    change_latecomers failed abandoned.cause or any at, measured in processes {
      measured.pid == abandoned.cause.pid
        and (change.set(measured, chosen[at]) failed _
          or change.change_descendant(measured, chosen[at], _) failed _
          or change.confirm_kept(measured, chosen[at]) failed _)
    }
  }

  // A failure restores every process that we tried to change, and then changes nothing more.
  claim before undo(touched, _) {
    every change.set(measured, _) returned _ {
      any member in touched { member.measured == measured }
    }
  }

  claim before undo(touched, _) {
    every change.set(measured, _) failed _ {
      any member in touched { member.measured == measured }
    }
  }

  claim before change.set(_, _) { not undo returned _ }
  claim if fails abandoned {
    last undo returned unrestored and abandoned.unrestored == unrestored
  }

  // Every planned process then has its old settings, even one whose turn hadn't come, or is named.
  claim if fails abandoned {
    every measured in processes {
      measured.is_passed_over
        or change.set(measured, measured.settings) returned _
        or Identity.has_exited(measured.identity()) returned true
        or any trouble in abandoned.unrestored { trouble.pid == measured.pid }
    }
  }

  var members =
    List.filled_by(processes.size, at => Member { measured: processes[at], planned: chosen[at] })
  var outcome = Outcome {}
  for at, measured in processes {
    invariant if listed == processes.size {
      change.set.calls.size == processes[..at].count(each => not each.is_passed_over)
    }

    invariant every earlier in 0..at {
      processes[earlier].is_passed_over
        or outcome.is_capped(processes[earlier])
        or change.set(processes[earlier], chosen[earlier]) returned _
        or (outcome.exited.has(processes[earlier].pid)
          and Identity.has_exited(processes[earlier].identity()) returned true)
    }

    invariant every worker in outcome.capped {
      has_lowered_limit(worker, processes, chosen, listed)
    }

    if measured.is_passed_over { continue }
    {
      if at < listed {
        change.set(measured, chosen[at])
      } else {
        change.change_descendant(measured, chosen[at], edit outcome.capped)
      }
    } catch e {
      if not measured.identity().has_exited() {
        cause = Trouble { pid: measured.pid, reason: e.reason }
        fail Abandoned { cause, unrestored: undo(members, edit family) }
      }

      outcome.exited.push(measured.pid)
    }
  }

  change_latecomers(edit members, servers, edit family, edit outcome.capped) catch cause {
    fail Abandoned { cause, unrestored: undo(members, edit family) }
  }

  confirm_all(processes, chosen, listed, edit outcome) catch cause {
    fail Abandoned { cause, unrestored: undo(members, edit family) }
  }

  outcome
}

// A change can reach other processes too, since those that share an address space share a filter.
fn confirm_all(processes: [Measured], chosen: [Settings], listed: Size, edit outcome: Outcome) {
  require chosen.size == processes.size
  claim if succeeds { are_all_found_set(processes, chosen, outcome) }
  claim every pid in (old outcome).exited { outcome.exited.has(pid) }
  claim every pid in outcome.exited {
    (old outcome).exited.has(pid)
      or any Identity.has_exited(identity) returned true { identity.pid == pid }
  }

  claim every worker in (old outcome).capped { outcome.capped.has(worker) }
  claim every worker in outcome.capped {
    (old outcome).capped.has(worker) or has_lowered_limit(worker, processes, chosen, listed)
  }

  claim if fails trouble {
    any at, measured in processes {
      measured.pid == trouble.pid and change.confirm_kept(measured, chosen[at]) failed _
    }
  }

  for at, measured in processes {
    pid = measured.pid
    if measured.is_passed_over or outcome.exited.has(pid) or outcome.is_capped(measured) {
      continue
    }

    change.confirm_kept(measured, chosen[at]) catch e {
      hard = change.hard_limit(measured) catch _ { process.unlimited }
      if at >= listed and hard < chosen[at].limit {
        outcome.capped.push(Measured { ..measured, ceiling: hard })
      } else if measured.identity().has_exited() {
        outcome.exited.push(pid)
      } else {
        fail Trouble { pid, reason: e.reason }
      }
    }
  }
}

spec fn adds_latecomers(members: [Member], earlier: [Member]) -> Bool {
  members.size >= earlier.size and every at, member in members {
    if at < earlier.size { member == earlier[at] } else { is_new(member.measured, earlier) }
  }
}

// Once a process has its plan, its children inherit that. So this looks for each one's children
// just once, and ends however fast they're born.
fn change_latecomers(
  edit members: List<Member>,
  servers: Size,
  edit family: Family,
  edit capped: List<Measured>,
) {
  require servers <= members.size
  claim adds_latecomers(members, old members)
  claim if servers == 0 {
    succeeds
      and change.set never called
      and members == old members
      and family == old family
      and capped == old capped
  }

  claim before change.set(measured, wanted) {
    is_new(measured, old members)
      and any at in 0..servers { measured.is_safe_with(wanted, (old members)[at].planned) }
  }

  claim every worker in old capped { capped.has(worker) }
  claim every worker in capped { (old capped).has(worker) or is_new(worker, old members) }

  claim every change.set(measured, _) returned _ {
    any member in members { member.measured == measured }
  }

  claim every change.set(measured, _) failed _ {
    any member in members { member.measured == measured }
  }

  var parents = copy members[..servers]
  while not parents.is_empty() {
    invariant adds_latecomers(members, old members)
    invariant every parent in parents {
      any at in 0..servers { parent.planned == (old members)[at].planned }
    }

    children = adopt_children(parents, edit members, edit family)
    for child in children {
      change.change_descendant(child.measured, child.planned, edit capped) catch e {
        if not child.measured.identity().has_exited() {
          fail Trouble { pid: child.measured.pid, reason: e.reason }
        }
      }
    }

    parents = children.filter(child => child.inherited != child.planned)
  }
}

fn adopt_children(
  parents: [Member],
  edit members: List<Member>,
  edit family: Family,
) -> List<Member> {
  claim members == if succeeds { old members + result } else { old members }
  claim if succeeds {
    every child in result {
      is_new(child.measured, old members)
        and any parent in parents { child.planned == parent.planned }
    }
  }

  children = latecomers.find(parents, members) catch e {
    fail Trouble {
      pid: parents[0].measured.pid,
      reason: "can't look for its children: {e.message()}",
    }
  }

  members.extend(children)
  family.add(children.map(child => child.measured.identity()))
  children
}

// Restores the processes, and then any children in the family that inherited the plan meanwhile.
fn undo(touched: [Member], edit family: Family) -> List<Trouble> {
  claim before change.set(measured, wanted) {
    wanted == measured.settings
      and ((not (old family).is_empty() and is_new(measured, touched))
        or (not measured.is_passed_over and any member in touched { member.measured == measured }))
  }

  claim every member in touched {
    member.measured.is_passed_over
      or change.set(member.measured, member.measured.settings) returned _
      or Identity.has_exited(member.measured.identity()) returned true
      or any trouble in result { trouble.pid == member.measured.pid }
  }

  var unrestored = change.restore(touched.map(member => member.measured))
  if family.is_empty() { return unrestored }

  var members = copy touched, parents = copy touched
  while not parents.is_empty() {
    invariant adds_latecomers(members, touched)

    children = adopt_children(parents, edit members, edit family) catch trouble {
      return unrestored + [trouble]
    }

    parents = children.filter(child => child.inherited != child.measured.settings)
    unrestored.append(change.restore(parents.map(child => child.measured)))
  }

  unrestored
}
