// corefit: predicts the size of crash dumps, and chooses contents that fit a disk budget.
import cli
import io
import sockets
import unix
import ./apply
import ./budget { Budget }
import ./family as families { Family }
import ./goal { Goal }
import ./measured { Measured, with_headroom }
import ./plan
import ./process { Pid, Settings }
import ./report
import ./warnings

// Makes the crash dumps of running processes fit a disk budget.
type Action =
  | kinds                                  // list the kinds of memory that can be ranked
  | regions(pid: Pid)                      // classify each region of a process's memory
  | estimate(pids: Pids, EstimateOptions)  // predict the size of each process's dump
  | plan(pids: Pids, Goal)                 // choose filters and size limits, and change nothing
  | apply(pids: Pids, Goal)                // choose filters and size limits, and set them

type Pids = List<Pid> where it.size > 0

data EstimateOptions {
  all_filters: Bool,  // give the size in bytes under each of the 512 filters
}

Action is cli.Cli
EstimateOptions is cli.Cli

// Settings are only ever changed to carry out a plan, so none changes if nothing fits.
claim before apply.change_all(_, chosen, _, _) {
  last plan.make returned planned and planned == chosen
}

claim never uses programs except [apply.change_all]

// `plan` and `apply` go by the command line, and only `apply` may change anything.
claim before fit(pids, goal, is_dry_run) {
  any cli.read<Action>(_, _, _, _, _) returned action {
    action == if is_dry_run { Action.plan(pids, goal) } else { Action.apply(pids, goal) }
  }
}

claim never uses apply.change_all except [fit]

// Rules 1, 2 and 11, in terms of the options and of the estimates before any headroom.
spec fn is_safe(
  chosen: [Settings],
  measured: [Measured],
  servers: Size,
  goal: Goal,
  usable: Int,
) -> Bool {
  0 <= usable <= goal.budget.bytes
    and Budget { bytes: usable, crashes: goal.crashes, servers }.holds_any_crash(
      chosen.map(settings => settings.limit)
    )
    and chosen.size == measured.size
    and every at, settings in chosen {
      settings.filter.has(:private_anon)
        and settings.limit % measured[at].estimates.page_size == 0
        and measured[at].estimates.under(settings.filter) + goal.headroom.bytes
          <= settings.limit
          <= measured[at].ceiling
    }
}

const nothing_fits: u8 = 1
const bad_input: u8 = 2
const change_failed: u8 = 3

// A process that's listed twice can still only crash once.
fn measure(pids: [Pid]) -> List<Measured> {
  claim if succeeds {
    every measured in result { measured.estimates.is_monotonic() }
  }

  claim if succeeds {
    every pid in pids {
      any measured in result { measured.pid == pid }
    }
  }

  claim if succeeds {
    every measured in result { pids.has(measured.pid) }
  }

  claim if succeeds {
    every j in 0..result.size {
      every i in 0..j { result[i].pid != result[j].pid }
    }
  }

  // They're in the order that I first listed them, which decides who gets a kind that's scarce.
  claim if succeeds {
    every j in 0..result.size {
      every i in 0..j {
        (pids.find(result[i].pid) else 0) < (pids.find(result[j].pid) else 0)
      }
    }
  }

  claim if succeeds {
    every measured in result {
      any Measured.of(_) returned found { found == measured }
    }
  }

  distinct = Set.of(pids).keys()
  processes = distinct.map(pid => Measured.of(pid))

  // A Set's keys are all different, and the search is slow to get there without this step.
  prove every at, measured in processes { measured.pid == distinct[at] }
  processes
}

type NothingFits { explanation: Text }
type BadInput { explanation: Text }

// The processes that a plan covers. The first `servers` are allowed workers that aren't born yet.
data Survey { processes: List<Measured>, servers: Size }

fn survey(pids: [Pid], goal: Goal, edit family: Family) -> Survey {
  if not goal.children { return Survey { processes: measure(pids), servers: 0 } }

  own = unix.Process.pid()
  listed = measure(pids.filter(pid => pid != own))
  if listed.is_empty() {
    fail BadInput { explanation: "process {own} is corefit itself" }
  }

  family = Family.of(listed)
  family.refresh()
  Survey { servers: listed.size, processes: listed + families.measure_running(family.others) }
}

fn add_headroom(edit processes: List<Measured>, headroom: Size) {
  claim if succeeds { with_headroom(processes, old processes, headroom) }
  claim if every measured in old processes { measured.estimates.is_monotonic() } {
    every measured in processes { measured.estimates.is_monotonic() }
  }

  var total: Size = 0
  for edit measured in processes {
    largest = (measured.estimates.largest() + headroom).round_up(measured.estimates.page_size)

    // This also keeps the plan's sums from overflowing.
    total = Size.of(total + largest)
      else fail BadInput { explanation: "the dumps and their headroom add up to over 64 PiB" }
    measured.estimates.grow(headroom)
  }
}

fn usable_bytes(goal: Goal) -> Int {
  claim if succeeds {
    if goal.disk is some(disk) {
      last FileInfo.disk_space(folder) returned :ok(space)
        and folder == disk.path()
        and result == min(goal.budget.bytes, space.available)
    } else {
      result == goal.budget.bytes
    }
  }

  disk = goal.disk else return goal.budget.bytes
  space = match FileInfo.disk_space(disk.path()) {
    :ok(found) => found
    :failed(reason) => fail io.error(disk.path(), reason)
  }

  if space.available >= goal.budget.bytes { return goal.budget.bytes }
  warn("the budget is lowered to the {report.size(space.available)} that's free in {disk}")
  space.available
}

fn fit(pids: [Pid], goal: Goal, is_dry_run: Bool) {
  claim if is_dry_run { apply.change_all never called }

  // The planner gets my options, and my processes as they were measured, with their headroom.
  claim before plan.make(candidates, budget, ranking) {
    ranking == goal.rank.kinds
      and budget.crashes == goal.crashes
      and last usable_bytes(given) returned bytes
      and given == goal
      and budget.bytes == bytes
      and last survey(listed, asked, _) returned found
      and listed == pids
      and asked == goal
      and budget.servers == found.servers
      and candidates.size == found.processes.size
      and every at, candidate in candidates {
        candidate.ceiling == found.processes[at].ceiling
          and candidate.estimates.is_grown_from(found.processes[at].estimates, goal.headroom.bytes)
      }
  }

  // The plan is applied to those same processes, and it's safe for them.
  claim before apply.change_all(processes, chosen, servers, _) {
    last survey returned found
      and servers == found.servers
      and with_headroom(processes, found.processes, goal.headroom.bytes)
      and last usable_bytes returned usable
      and is_safe(chosen, found.processes, found.servers, goal, usable)
  }

  // What's printed is that plan too.
  claim before report.choices(processes, budget, chosen) {
    last survey returned found
      and with_headroom(processes, found.processes, goal.headroom.bytes)
      and last plan.make(_, given, _) returned planned
      and given == budget
      and planned == chosen
  }

  claim if succeeds and not is_dry_run { apply.change_all returned _ }
  claim (fails NothingFits) == (plan.make failed _)

  var family = Family.of([])
  found = survey(pids, goal, edit family)
  var processes = take found.processes
  add_headroom(edit processes, goal.headroom.bytes)
  budget = Budget { bytes: usable_bytes(goal), crashes: goal.crashes, servers: found.servers }
  chosen = plan.make(
    processes.map(each => each.candidate()),
    budget,
    goal.rank.kinds,
  ) catch shortfall {
    fail NothingFits { explanation: report.shortfall(processes, budget, shortfall) }
  }

  for warning in warnings.find(processes, budget, goal.rank.kinds, chosen) { warn(warning) }

  if not is_dry_run {
    // Half of the new settings and half of the old ones might not fit any budget.
    exited = sockets.ignore_signals(
      [:int, :quit, :term, :hup],
      () => apply.change_all(processes, chosen, budget.servers, edit family),
    )
    for pid in exited { warn("process {pid} has exited meanwhile") }
  }

  Console.print(report.choices(processes, budget, chosen))
}

fn run(action: Action) {
  match action {
    :kinds => Console.print(report.kinds())
    :regions(pid) => Console.print(report.regions(process.inspect(pid)))
    :estimate(pids, options) => {
      measured = measure(pids)
      Console.print(
        if options.all_filters { report.all_filters(measured) } else { report.estimates(measured) }
      )
    }
    :plan(pids, goal) => fit(pids, goal, is_dry_run: true)
    :apply(pids, goal) => {
      _turn = apply.wait_for_turn()
      fit(pids, goal, is_dry_run: false)
    }
  }
}

fn warn(message: Str) { io.print_error("corefit: warning: {message}") }

fn complain(exit_code: u8, message: Str) -> u8 {
  io.print_error("corefit: {message}")
  exit_code
}

fn main() -> u8 {
  claim if plan.make failed _ { result == nothing_fits }
  claim if apply.change_all failed _ { result == change_failed }
  claim if apply.change_all returned _ { result == 0 }

  action = cli.read<Action>("corefit", reject_repeats: true) catch e { return cli.report(e) }

  // reject_repeats only covers the options that take a value.
  if Env.args().count(argument => argument == "--children") > 1 {
    return cli.report(cli.invalid("corefit", "--children was given twice"))
  }

  run(action) catch e {
    return match e {
      process.ReadError(error) => complain(bad_input, error.message())
      io.Error(error) => complain(bad_input, "{error.unquoted()}")
      BadInput(error) => complain(bad_input, error.explanation)
      NothingFits(error) => complain(nothing_fits, error.explanation)
      apply.Abandoned(error) => complain(change_failed, report.abandoned(error))
    }
  }

  0
}
