// Changes the settings of one process.
import ./control { Refused }
import ./estimate { Estimates }
import ./filter { essential }
import ./process { Identity, Pid, Settings }

// A process whose settings are to change.
pub data Target {
  identity: Identity,
  is_listed: Bool,     // if not, it may lower its own hard limit, and then gets less than its plan
  needs: Estimates,    // the dumps that its plan allows for, headroom included
  original: Settings,  // what an undo gives it
  planned: Settings,
}

// What became of a process that was to get its plan.
pub type Fate = has_plan | capped(hard_limit: u64) | exited

pub data Capped { target: Target, hard_limit: u64 }

pub data Trouble { pid: Pid, reason: Text }

// Whether `given` takes less of the budget than the plan, and still gives a whole dump.
spec fn Target.can_make_do_with(self, given: Settings) -> Bool {
  (given.filter == @planned.filter or given.filter == essential)
    and given.limit % @needs.page_size == 0
    and @needs.under(given.filter) <= given.limit < @planned.limit
}

pub spec fn Target.is_safe_with(self, given: Settings) -> Bool {
  given == @planned or (not @is_listed and @can_make_do_with(given))
}

// As much of the plan as a hard limit allows, or none if that wouldn't hold stacks and heap.
pub fn Target.fit_under(self, hard: u64) -> Settings? {
  claim if result is some(given) {
    given.limit <= hard and (given == @planned or @can_make_do_with(given))
  }

  claim if result is some(given) { given == @planned or hard - given.limit < @needs.page_size }

  if hard >= @planned.limit { return @planned }
  limit = @needs.in_whole_pages(hard)
  if @needs.under(@planned.filter) <= limit { return Settings { ..@planned, limit } }
  if @needs.under(essential) > limit { return none }
  Settings { filter: essential, limit }
}

// Whether it isn't listed, and was seen to have `hard` as a hard limit that's below its plan.
pub spec fn Target.was_capped_at(self, hard: u64) -> Bool {
  not @is_listed and hard < @planned.limit and hard_limit(self) returned hard
}

pub spec fn Target.was_found_gone(self) -> Bool { Identity.has_exited(@identity) returned true }

pub spec fn Target.was_found_with_plan(self) -> Bool {
  any current_settings(asked) returned found { asked == self and found == @planned }
}

// Whether it has its original settings back, or has exited, or is named.
pub spec fn Target.is_accounted_for(self, unrestored: [Trouble]) -> Bool {
  set(self, @original) returned _
    or @was_found_gone()
    or any trouble in unrestored { trouble.pid == @identity.pid }
}

pub fn give_plan(target: Target) -> Fate {
  claim before set(asked, wanted) { asked == target and target.is_safe_with(wanted) }
  claim every set(asked, _) returned _ { asked == target }
  claim every set(asked, _) failed _ { asked == target }
  claim if succeeds and target.is_listed { set.calls.size == 1 }
  claim if succeeds {
    match result {
      :has_plan => set(target, target.planned) returned _
      :capped(hard) => target.was_capped_at(hard)
      :exited => target.was_found_gone()
    }
  }

  claim if fails trouble {
    trouble.pid == target.identity.pid
      and (set(target, target.planned) failed _ or set_within_hard_limit(target) failed _)
  }

  {
    if not target.is_listed { return set_within_hard_limit(target) }
    set(target, target.planned)
    :has_plan
  } catch refused {
    excuse_if_exited(target, refused)
  }
}

// A new worker may lower its hard limit at any time.
fn set_within_hard_limit(target: Target) -> Fate {
  require not target.is_listed

  // It's never asked to go over the hard limit that it was last seen to have.
  claim before set(asked, wanted) {
    asked == target
      and target.is_safe_with(wanted)
      and last hard_limit(whose) returned hard
      and whose == target
      and wanted.limit <= hard
  }

  claim if succeeds {
    last hard_limit(whose) returned hard
      and whose == target
      and if hard < target.planned.limit {
        result == :capped(hard)
      } else {
        result == :has_plan and set(target, target.planned) returned _
      }
  }

  var hard = hard_limit(target)
  while target.fit_under(hard) is some(wanted) {
    set(target, wanted) catch e {
      hard = hard_limit(target)
      if hard < wanted.limit { continue }
      fail e
    }

    break
  }

  if hard < target.planned.limit { :capped(hard) } else { :has_plan }
}

// Checks that a process still has the plan that it was given.
pub fn confirm(target: Target) -> Fate {
  claim if succeeds {
    match result {
      :has_plan => target.was_found_with_plan()
      :capped(hard) => target.was_capped_at(hard)
      :exited => target.was_found_gone()
    }
  }

  claim if fails trouble {
    trouble.pid == target.identity.pid and confirm_kept(target) failed _
  }

  confirm_kept(target) catch refused {
    if find_cap(target) is some(hard) { return :capped(hard) }
    return excuse_if_exited(target, refused)
  }

  :has_plan
}

fn confirm_kept(target: Target) {
  claim succeeds
    == (last current_settings(asked) returned found and asked == target and found == target.planned)

  if current_settings(target) != target.planned {
    fail Refused {
      reason: "its settings changed again after they were set, as when two processes share an address space",
    }
  }
}

// Returns the hard limit of a process that isn't listed, if that's seen to be below its plan.
fn find_cap(target: Target) -> u64? {
  if target.is_listed { return none }
  hard = hard_limit(target) catch _ { return none }
  if hard < target.planned.limit { hard } else { none }
}

fn excuse_if_exited(target: Target, refused: Refused) -> Fate {
  if target.identity.has_exited() { return :exited }
  fail Trouble { pid: target.identity.pid, reason: refused.reason }
}

// Gives each its original settings, the last one first. Returns those that may not have them.
pub fn restore_each(targets: [Target]) -> List<Trouble> {
  claim before set(target, wanted) { targets.has(target) and wanted == target.original }
  claim every target in targets { set(target, target.original) called }
  claim every target in targets { target.is_accounted_for(result) }

  var unrestored = List<Trouble>()
  for target in reverse targets {
    set(target, target.original) catch refused {
      if not target.identity.has_exited() {
        unrestored.push(Trouble { pid: target.identity.pid, reason: refused.reason })
      }
    }
  }

  unrestored
}

// Even threads that live for just a millisecond let about one try in two through.
const most_tries = 100

fn set(target: Target, wanted: Settings) {
  claim never uses programs except [control.set_filter, control.set_limit]

  // Only the wanted settings are written, and only after checking that the ID has the same owner.
  claim before control.set_filter(pid, filter) {
    pid == target.identity.pid
      and filter == wanted.filter
      and process.confirm_running(pid, target.identity.start_time) returned _
  }

  claim before control.set_limit(pid, bytes) {
    pid == target.identity.pid
      and bytes == wanted.limit
      and process.confirm_running(pid, target.identity.start_time) returned _
  }

  // It succeeds only if the wanted settings were read back, after the last write.
  claim if succeeds {
    last process.read_settings(pid) returned found
      and pid == target.identity.pid
      and found == wanted
  }

  claim if succeeds {
    after control.set_filter(_, _) returned _ { process.read_settings called }
  }

  claim if succeeds {
    after control.set_limit(_, _) returned _ { process.read_settings called }
  }

  // A try is spoiled if the process calls exec, or the thread that it goes through ends.
  var tries = 1
  loop {
    foothold = process.find_foothold(target.identity.pid)
    set_once(target, wanted) catch e {
      if tries == most_tries or process.find_foothold(target.identity.pid) == foothold { fail e }
      tries += 1
      continue
    }

    return
  }
}

fn set_once(target: Target, wanted: Settings) {
  current = current_settings(target)

  // Between the two steps the process has the smaller filter, so a crash just then can't fill the
  // disk, or be cut short by a limit that was meant for less.
  is_growing = target.needs.under(wanted.filter) > target.needs.under(current.filter)
  if not is_growing and wanted.filter != current.filter {
    control.set_filter(target.identity.pid, wanted.filter)
  }

  if wanted.limit != current.limit { control.set_limit(target.identity.pid, wanted.limit) }
  if is_growing { control.set_filter(target.identity.pid, wanted.filter) }

  if current_settings(target) != wanted {
    fail Refused { reason: "the settings didn't take effect" }
  }
}

fn current_settings(target: Target) -> Settings {
  claim if succeeds {
    last process.read_settings(pid) returned found
      and pid == target.identity.pid
      and found == result
  }

  {
    process.confirm_running(target.identity.pid, target.identity.start_time)
    process.read_settings(target.identity.pid)
  } catch e {
    fail Refused { reason: e.message() }
  }
}

fn hard_limit(target: Target) -> u64 {
  {
    process.confirm_running(target.identity.pid, target.identity.start_time)
    process.read_hard_limit(target.identity.pid)
  } catch e {
    fail Refused { reason: e.message() }
  }
}
