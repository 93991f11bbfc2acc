// corefit: predicts the size of crash dumps, and chooses contents that fit a disk budget.
import cli
import io
import sockets
import tasks
import unix
import ./apply
import ./family { Family }
import ./goal { Goal }
import ./measured { measure }
import ./messages { Messages }
import ./plan { NothingFits, Plan, is_within_max_limit }
import ./planner
import ./process { Pid }
import ./report
import ./roster { TooLarge }
import ./survey { OnlyItself, Survey }

// Makes the crash dumps of running processes fit a disk budget.
type Action =
  | kinds                                  // list the kinds of memory that can be ranked
  | regions(pid: Pid)                      // classify each region of a process's memory
  | estimate(pids: Pids, EstimateOptions)  // predict the size of each process's dump
  | plan(pids: Pids, Goal)                 // choose filters and size limits, and change nothing
  | apply(pids: Pids, Goal)                // choose filters and size limits, and set them
  | watch(pids: Pids, Goal, WatchOptions)  // apply with --children, and again whenever it's needed

type Pids = List<Pid> where it.size > 0

data EstimateOptions {
  all_filters: Bool,  // give the size in bytes under each of the 512 filters
}

type Seconds = Int where 1 <= it <= 3600

data WatchOptions {
  pause: Seconds = 5,  // how long to wait after each round
}

Action is cli.Cli
EstimateOptions is cli.Cli
WatchOptions is cli.Cli { pause as "--every SECONDS" }

// Why a plan is being made. The rounds are those of `watch`.
type Mode = plan | apply | first_round | later_round

// Settings are only ever changed to carry out a plan, so none changes if nothing fits.
claim before apply.carry_out(changes) { last Plan.make returned plan and plan.calls_for(changes) }

claim never uses programs except [apply.carry_out]

// Every plan goes by the command line, and only `apply` and `watch` may change anything.
claim before fit(pids, goal, mode, _, _) {
  any cli.read<Action>(_, _, _, _, _) returned action {
    match mode {
      :plan => action == Action.plan(pids, goal)
      :apply => action == Action.apply(pids, goal)
      :first_round | :later_round =>
        action is :watch(listed, asked, _) and listed == pids and asked == goal
    }
  }
}

claim never uses apply.carry_out except [fit]

const stop_signals: List<unix.SignalKind> = [:int, :quit, :term, :hup]

const nothing_fits: u8 = 1
const bad_input: u8 = 2
const change_failed: u8 = 3

fn survey_for(pids: [Pid], goal: Goal, mode: Mode, edit family: Family) -> Survey {
  if mode is :later_round { return Survey.again(edit family) }
  found = Survey.of(pids, goal.children or mode is :first_round)
  family = found.family()
  found
}

// Returns the plan's table, or none for a round that has nothing to do or was stopped in time.
fn fit(pids: [Pid], goal: Goal, mode: Mode, edit family: Family, edit messages: Messages) -> Text? {
  claim if mode is :plan { apply.carry_out never called }

  claim before Plan.make(found, asked, _) {
    asked == goal
      and last survey_for(listed, _, _, _) returned surveyed
      and listed == pids
      and surveyed == found
  }

  claim before Plan.describe(shown, _, _) { last Plan.make returned made and made == shown }
  claim before apply.carry_out(_) {
    if mode is :later_round { last Plan.is_served returned false }
  }

  // A round that finds nothing to do leaves no limit above --max-limit either.
  claim if succeeds and result is none {
    is_stopping returned true
      or (last survey_for returned found and every measured in found.listed + found.descendants {
        is_within_max_limit(measured.settings.limit, goal)
      })
  }

  claim if succeeds and result is none {
    mode is :first_round | :later_round
      and (Plan.is_served returned true
        or is_stopping returned true
        or (last survey_for returned found and found.is_empty()))
  }

  claim if succeeds and result is not none and mode is not :plan { apply.carry_out returned _ }
  claim (fails NothingFits) == (planner.make failed _)

  found = survey_for(pids, goal, mode, edit family)
  if mode is :later_round and found.is_empty() { return none }
  plan = Plan.make(found, goal, edit messages)

  // Half of the new settings and half of the old ones might not fit any budget, so no signal may
  // interrupt the changes.
  var outcome = apply.Outcome {}
  match mode {
    :plan => {}
    :apply => outcome = sockets.ignore_signals(stop_signals, () => apply.carry_out(plan.changes()))
    :first_round | :later_round => {
      if mode is :later_round and plan.is_served() { return none }
      if is_stopping() { return none }
      outcome = tasks.uncanceled(forever, () => apply.carry_out(plan.changes())) catch abandoned {
        family.add(abandoned.late_children)
        fail abandoned
      }

      family.add(outcome.late_children)
    }
  }

  plan.describe(outcome, edit messages)
}

// The pause lets a signal that came while measuring cancel this task.
fn is_stopping() -> Bool { tasks.sleep(1ms) is not :woke }

fn fit_once(pids: [Pid], goal: Goal, mode: Mode, edit messages: Messages) {
  var family = Family.of([], [])
  if fit(pids, goal, mode, edit family, edit messages) is some(shown) { Console.print(shown) }
}

// Runs until no process is left, or the task is canceled.
fn watch(pids: [Pid], goal: Goal, pause: Duration, edit messages: Messages) {
  var family = Family.of([], [])
  run_round(pids, goal, :first_round, edit family, edit messages)
  while tasks.sleep(pause) is :woke {
    family.drop_exited()
    if family.is_empty() { return }

    messages.next_round()
    _ = report_failure(
      edit messages,
      (edit shown) => run_round(pids, goal, :later_round, edit family, edit shown),
    )
  }
}

fn run_round(pids: [Pid], goal: Goal, mode: Mode, edit family: Family, edit messages: Messages) {
  applied = {
    _turn = apply.wait_for_turn()
    fit(pids, goal, mode, edit family, edit messages)
  } catch e {
    // Waits and reads fail once a signal has canceled the task.
    if e is io.Error(_) | process.ReadError(_) and tasks.is_canceled() { return }
    fail e
  }

  shown = applied else return
  print_table(shown) catch e { messages.warn("can't print the table: {e.unquoted()}") }
}

// Console.print would hold up a signal for as long as nobody reads.
fn print_table(shown: Str) {
  if not tasks.is_canceled() { return io.write_stdout("{shown}\n") }
  tasks.uncanceled(5s, () => io.write_stdout("{shown}\n"))
}

fn run(action: Action, edit messages: Messages) {
  match action {
    :kinds => Console.print(report.kinds())
    :regions(pid) => Console.print(report.regions(process.inspect(pid)))
    :estimate(pids, options) => {
      measured = measure(pids)
      Console.print(
        if options.all_filters { report.all_filters(measured) } else { report.estimates(measured) }
      )
    }
    :plan(pids, goal) => fit_once(pids, goal, :plan, edit messages)
    :apply(pids, goal) => {
      _turn = apply.wait_for_turn()
      fit_once(pids, goal, :apply, edit messages)
    }
    :watch(pids, goal, options) => sockets.receive_signals(
      stop_signals,
      signals => tasks.cancel_when(
        () => watch(pids, goal, Duration.from_seconds(options.pause), edit messages),
        () => { _ = signals.next() },
      ),
    )
  }
}

// Returns the exit code.
fn report_failure(
  edit messages: Messages,
  work: fn(
    edit Messages,
  ) fails process.ReadError | io.Error | OnlyItself | TooLarge | NothingFits | apply.Abandoned,
) -> u8 {
  work(edit messages) catch e {
    (exit_code, message) = match e {
      process.ReadError(error) => (bad_input, error.message())
      io.Error(error) => (bad_input, "{error.unquoted()}")
      OnlyItself(error) => (bad_input, "process {error.pid} is corefit itself")
      TooLarge(_) => (bad_input, "the dumps and their headroom add up to over 64 PiB")
      NothingFits(error) => (nothing_fits, error.explanation)
      apply.Abandoned(error) => (change_failed, report.abandoned(error))
    }

    messages.complain(message)
    return exit_code
  }

  0
}

fn main() -> u8 {
  // `watch` goes on whatever happens in a later round.
  claim if fit(mode: :later_round) called { result == 0 }
  claim if planner.make failed _ and fit(mode: :later_round) never called { result == nothing_fits }
  claim if apply.carry_out failed _ and fit(mode: :later_round) never called {
    result == change_failed
  }

  claim if apply.carry_out returned _ { result == 0 }

  action = cli.read<Action>("corefit", reject_repeats: true) catch e { return cli.report(e) }

  // reject_repeats only covers the options that take a value.
  if Env.args().count(argument => argument == "--children") > 1 {
    return cli.report(cli.invalid("corefit", "--children was given twice"))
  }

  var messages = Messages.new()
  report_failure(edit messages, (edit shown) => run(action, edit shown))
}
