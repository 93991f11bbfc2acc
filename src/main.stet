// corefit: predicts the size of crash dumps, and chooses contents that fit a disk budget.
import cli
import sockets
import tasks
import unix
import ./apply { Outcome }
import ./failures
import ./goal { Goal }
import ./measured { measure }
import ./messages { Messages }
import ./plan { Plan }
import ./planner
import ./process { Pid }
import ./report
import ./survey { Survey }
import ./watch

// Makes the crash dumps of running processes fit a disk budget.
type Action =
  | kinds                                  // list the kinds of memory that can be ranked
  | regions(pid: Pid)                      // classify each region of a process's memory
  | estimate(pids: Pids, EstimateOptions)  // predict the size of each process's dump
  | plan(pids: Pids, Goal)                 // choose filters and size limits, and change nothing
  | apply(pids: Pids, Goal)                // choose filters and size limits, and set them
  | watch(pids: Pids, Goal, WatchOptions)  // apply with --children, and again whenever it's needed

type Pids = List<Pid> where it.size > 0

data EstimateOptions {
  all_filters: Bool,  // give the size in bytes under each of the 512 filters
}

type Seconds = Int where 1 <= it <= 3600

data WatchOptions {
  pause: Seconds = 5,  // how long to wait after each round
}

Action is cli.Cli
EstimateOptions is cli.Cli
WatchOptions is cli.Cli { pause as "--every SECONDS" }

// Half of the new settings and half of the old ones might not fit any budget, so none of these may
// interrupt the changes.
const stop_signals: List<unix.SignalKind> = [:int, :quit, :term, :hup]

fn main() -> u8 {
  // `watch` goes on whatever happens in a later round.
  claim if watch.later_round called { result == 0 }
  claim if planner.make failed _ and watch.later_round never called {
    result == failures.nothing_fits
  }

  claim if result == failures.nothing_fits { planner.make failed _ }
  claim if apply.carry_out failed _ and watch.later_round never called {
    result == failures.change_failed
  }

  claim if apply.carry_out returned _ { result == 0 }

  action = cli.read<Action>("corefit", reject_repeats: true) catch e { return cli.report(e) }

  // reject_repeats only covers the options that take a value.
  if Env.args().count(argument => argument == "--children") > 1 {
    return cli.report(cli.invalid("corefit", "--children was given twice"))
  }

  var messages = Messages.new()
  failures.report_any(edit messages, (edit shown) => run(action, edit shown))
}

fn run(action: Action, edit messages: Messages) {
  claim if succeeds and action is :apply(_, _) { apply.carry_out returned _ }

  match action {
    :kinds => Console.print(report.kinds())
    :regions(pid) => Console.print(report.regions(process.inspect(pid)))
    :estimate(pids, options) => {
      measured = measure(pids)
      Console.print(
        if options.all_filters { report.all_filters(measured) } else { report.estimates(measured) }
      )
    }
    :plan(pids, goal) => {
      plan = make_plan(pids, goal, edit messages)
      Console.print(plan.describe(Outcome {}, edit messages))
    }
    :apply(pids, goal) => {
      _turn = apply.wait_for_turn()
      plan = make_plan(pids, goal, edit messages)
      outcome = sockets.ignore_signals(stop_signals, () => apply.carry_out(plan.changes()))
      Console.print(plan.describe(outcome, edit messages))
    }
    :watch(pids, goal, options) => sockets.receive_signals(
      stop_signals,
      signals => tasks.cancel_when(
        () => watch.run(pids, goal, Duration.from_seconds(options.pause), edit messages),
        () => { _ = signals.next() },
      ),
    )
  }
}

fn make_plan(pids: [Pid], goal: Goal, edit messages: Messages) -> Plan {
  Plan.make(Survey.of(pids, covers_children: goal.children), goal, edit messages)
}

// The rules below tie one step of a command to the next, and hold for the whole program. What each
// step guarantees is claimed beside its code.

// The processes are those on the command line, with their descendants only if I asked for them.
claim before Survey.of(pids, covers_children) {
  any cli.read<Action>(_, _, _, _, _) returned action {
    match action {
      :plan(listed, goal) | :apply(listed, goal) =>
        pids == listed and covers_children == goal.children
      :watch(listed, _, _) => pids == listed and covers_children
      else => false
    }
  }
}

// Every plan goes by my options, and by that survey unless it's for a later round of `watch`.
claim before Plan.make(survey, goal, _) {
  any cli.read<Action>(_, _, _, _, _) returned action {
    match action {
      :plan(_, asked) | :apply(_, asked) =>
        goal == asked and last Survey.of returned found and found == survey
      :watch(_, asked, _) => goal == asked
      else => false
    }
  }
}

// Settings are only ever changed to carry out the latest plan, so none changes if nothing fits.
claim before apply.carry_out(changes) { last Plan.make returned plan and plan.calls_for(changes) }
claim never uses programs except [apply.carry_out]

// Only `apply` and `watch` change anything.
claim before apply.carry_out(_) {
  any cli.read<Action>(_, _, _, _, _) returned action { action is :apply(_, _) | :watch(_, _, _) }
}

// Without --children, only the listed processes are changed.
claim before apply.carry_out(changes) {
  any cli.read<Action>(_, _, _, _, _) returned action {
    if action is :apply(_, goal) and not goal.children {
      not changes.covers_children and changes.targets.all(target => target.is_listed)
    }
  }
}

// What's printed is that plan too.
claim before Plan.describe(plan, _, _) { last Plan.make returned made and made == plan }
