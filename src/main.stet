// corefit: predicts the size of crash dumps, and chooses contents that fit a disk budget.
import cli
import io
import sockets
import ./apply
import ./budget { Budget }
import ./goal { Goal }
import ./measured { Measured }
import ./plan
import ./process { Pid }
import ./report
import ./warnings

// Makes the crash dumps of running processes fit a disk budget.
type Action =
  | kinds                                  // list the kinds of memory that can be ranked
  | regions(pid: Pid)                      // classify each region of a process's memory
  | estimate(pids: Pids, EstimateOptions)  // predict the size of each process's dump
  | plan(pids: Pids, Goal)                 // choose filters and size limits, and change nothing
  | apply(pids: Pids, Goal)                // choose filters and size limits, and set them

type Pids = List<Pid> where it.size > 0

data EstimateOptions {
  all_filters: Bool,  // give the size in bytes under each of the 512 filters
}

Action is cli.Cli
EstimateOptions is cli.Cli

// Settings are only ever changed to carry out a plan, so none changes if nothing fits.
claim before apply.change_all(_, chosen) { last plan.make returned planned and planned == chosen }
claim never uses programs except [apply.change_all]

const nothing_fits: u8 = 1
const bad_input: u8 = 2
const change_failed: u8 = 3

// A process that's listed twice can still only crash once.
fn measure(pids: [Pid]) -> List<Measured> {
  claim if succeeds {
    every measured in result { measured.estimates.is_monotonic() }
  }

  Set.of(pids).keys().map(pid => Measured.of(pid))
}

type NothingFits { explanation: Text }
type BadInput { explanation: Text }

fn add_headroom(edit processes: List<Measured>, headroom: Size) {
  claim if every measured in old processes { measured.estimates.is_monotonic() } {
    every measured in processes { measured.estimates.is_monotonic() }
  }

  var total: Size = 0
  for edit measured in processes {
    // This also keeps the plan's sums from overflowing.
    total = Size.of(total + measured.estimates.largest() + headroom)
      else fail BadInput { explanation: "the dumps and their headroom add up to over 64 PiB" }
    measured.estimates.grow(headroom)
  }
}

fn usable_bytes(goal: Goal) -> Int {
  disk = goal.disk else return goal.budget.bytes
  space = match FileInfo.disk_space(disk.path()) {
    :ok(found) => found
    :failed(reason) => fail io.error(disk.path(), reason)
  }

  if space.available >= goal.budget.bytes { return goal.budget.bytes }
  warn("the budget is lowered to the {report.size(space.available)} that's free in {disk}")
  space.available
}

fn fit(pids: [Pid], goal: Goal, is_dry_run: Bool) {
  claim if is_dry_run { apply.change_all never called }

  var processes = measure(pids)
  add_headroom(edit processes, goal.headroom.bytes)
  budget = Budget { bytes: usable_bytes(goal), crashes: goal.crashes }
  chosen = plan.make(
    processes.map(each => each.candidate()),
    budget,
    goal.rank.kinds,
  ) catch shortfall {
    fail NothingFits { explanation: report.shortfall(processes, budget, shortfall) }
  }

  for warning in warnings.find(processes, budget, chosen) { warn(warning) }

  if not is_dry_run {
    // Half of the new settings and half of the old ones might not fit any budget.
    exited = sockets.ignore_signals([:int, :term, :hup], () => apply.change_all(processes, chosen))
    for pid in exited { warn("process {pid} has exited meanwhile") }
  }

  Console.print(report.choices(processes, budget, chosen))
}

fn run(action: Action) {
  match action {
    :kinds => Console.print(report.kinds())
    :regions(pid) => Console.print(report.regions(process.inspect(pid)))
    :estimate(pids, options) => {
      measured = measure(pids)
      Console.print(
        if options.all_filters { report.all_filters(measured) } else { report.estimates(measured) }
      )
    }
    :plan(pids, goal) => fit(pids, goal, is_dry_run: true)
    :apply(pids, goal) => {
      _turn = apply.wait_for_turn()
      fit(pids, goal, is_dry_run: false)
    }
  }
}

fn warn(message: Str) { io.print_error("corefit: warning: {message}") }

fn complain(exit_code: u8, message: Str) -> u8 {
  io.print_error("corefit: {message}")
  exit_code
}

fn main() -> u8 {
  action = cli.read<Action>("corefit") catch e { return cli.report(e) }
  run(action) catch e {
    return match e {
      process.ReadError(error) => complain(bad_input, error.message())
      io.Error(error) => complain(bad_input, "{error.unquoted()}")
      BadInput(error) => complain(bad_input, error.explanation)
      NothingFits(error) => complain(nothing_fits, error.explanation)
      apply.Abandoned(error) => complain(change_failed, report.abandoned(error))
    }
  }

  0
}
