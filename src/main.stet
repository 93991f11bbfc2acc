// corefit: predicts the size of crash dumps, and chooses contents that fit a disk budget.
import cli
import io
import sockets
import tasks
import unix
import ./apply
import ./budget { Budget }
import ./change { Target }
import ./family { Family }
import ./filter { essential }
import ./goal { Goal }
import ./measured { Measured, measure, with_headroom }
import ./messages { Messages }
import ./planner
import ./process { Pid, Settings }
import ./report
import ./survey { OnlyItself, Survey }
import ./warnings

// Makes the crash dumps of running processes fit a disk budget.
type Action =
  | kinds                                  // list the kinds of memory that can be ranked
  | regions(pid: Pid)                      // classify each region of a process's memory
  | estimate(pids: Pids, EstimateOptions)  // predict the size of each process's dump
  | plan(pids: Pids, Goal)                 // choose filters and size limits, and change nothing
  | apply(pids: Pids, Goal)                // choose filters and size limits, and set them
  | watch(pids: Pids, Goal, WatchOptions)  // apply with --children, and again whenever it's needed

type Pids = List<Pid> where it.size > 0

data EstimateOptions {
  all_filters: Bool,  // give the size in bytes under each of the 512 filters
}

type Seconds = Int where 1 <= it <= 3600

data WatchOptions {
  pause: Seconds = 5,  // how long to wait after each round
}

Action is cli.Cli
EstimateOptions is cli.Cli
WatchOptions is cli.Cli { pause as "--every SECONDS" }

// Why a plan is being made. The rounds are those of `watch`.
type Mode = plan | apply | first_round | later_round

// Settings are only ever changed to carry out a plan, so none changes if nothing fits.
claim before apply.carry_out(changes) {
  last planner.make returned planned
    and last list_changes(_, chosen, _, _) returned listed
    and planned == chosen
    and listed == changes
}

claim never uses programs except [apply.carry_out]

// Every plan goes by the command line, and only `apply` and `watch` may change anything.
claim before fit(pids, goal, mode, _, _) {
  any cli.read<Action>(_, _, _, _, _) returned action {
    match mode {
      :plan => action == Action.plan(pids, goal)
      :apply => action == Action.apply(pids, goal)
      :first_round | :later_round =>
        action is :watch(listed, asked, _) and listed == pids and asked == goal
    }
  }
}

claim never uses apply.carry_out except [fit]

// Rules 1, 2 and 10, in terms of the options and of the estimates before any headroom. For a
// process that's passed over, `chosen` has the room that's set aside.
spec fn is_safe(
  chosen: [Settings],
  processes: [Measured],
  found: Survey,
  goal: Goal,
  usable: Int,
) -> Bool {
  0 <= usable <= goal.budget.bytes
    and Budget { bytes: usable, crashes: goal.crashes, servers: found.servers() }.holds_any_crash(
      chosen.map(settings => settings.limit)
    )
    and chosen.size == found.processes().size
    and processes.size == found.processes().size
    and every at, measured in found.processes() {
      processes[at].identity() == measured.identity()
        and chosen[at].limit % measured.estimates.page_size == 0
        and is_within_max_limit(chosen[at], goal)
        and if processes[at].is_passed_over {
          at >= found.listed.size
            and min(measured.settings.limit, measured.ceiling) <= chosen[at].limit
        } else {
          chosen[at].filter.has(:private_anon)
            and measured.estimates.under(chosen[at].filter) + goal.headroom.bytes
              <= chosen[at].limit
              <= measured.ceiling
        }
    }
}

spec fn is_within_max_limit(settings: Settings, goal: Goal) -> Bool {
  if goal.max_limit is some(most) { settings.limit <= most.bytes } else { true }
}

spec fn held_to_max_limit(bytes: u64, goal: Goal) -> u64 {
  if goal.max_limit is some(most) { min(bytes, u64(most.bytes)) } else { bytes }
}

const stop_signals: List<unix.SignalKind> = [:int, :quit, :term, :hup]

const nothing_fits: u8 = 1
const bad_input: u8 = 2
const change_failed: u8 = 3

type NothingFits { explanation: Text }
type BadInput { explanation: Text }

fn survey_for(pids: [Pid], goal: Goal, mode: Mode, edit family: Family) -> Survey {
  if mode is :later_round { return Survey.again(edit family) }
  found = Survey.of(pids, goal.children or mode is :first_round)
  family = found.family()
  found
}

fn add_headroom(edit processes: List<Measured>, headroom: Size) {
  claim if succeeds { with_headroom(processes, old processes, headroom) }
  claim if every measured in old processes { measured.estimates.is_monotonic() } {
    every measured in processes { measured.estimates.is_monotonic() }
  }

  var total: Size = 0
  for edit measured in processes {
    largest = (measured.estimates.largest() + headroom).round_up(measured.estimates.page_size)

    // This also keeps the plan's sums from overflowing.
    total = Size.of(total + largest)
      else fail BadInput { explanation: "the dumps and their headroom add up to over 64 PiB" }
    measured.estimates.grow(headroom)
  }
}

// Puts a stand-in in the place of each descendant that would keep the others from getting a plan.
fn pass_over(
  take processes: List<Measured>,
  listed: Size,
  max_limit: u64,
  edit messages: Messages,
) -> List<Measured> {
  claim result.size == (old processes).size and every at, measured in old processes {
    if at >= listed and is_to_pass_over(measured, max_limit) {
      result[at].stands_in_for(measured) and report.passed_over(measured, max_limit) called
    } else {
      result[at] == measured
    }
  }

  for at, edit measured in processes {
    if at < listed or not measured.is_oversized(max_limit) { continue }
    if measured.settings.limit > measured.estimates.in_whole_pages(max_limit) { continue }
    messages.warn(report.passed_over(measured, max_limit))
    measured = measured.stand_in()
  }

  processes
}

spec fn is_to_pass_over(measured: Measured, max_limit: u64) -> Bool {
  needed = measured.estimates.under(essential)
  (needed > measured.ceiling or needed > max_limit)
    and (max_limit == process.unlimited
      or measured.settings.limit <= max_limit - max_limit % measured.estimates.page_size)
}

fn usable_bytes(goal: Goal, edit messages: Messages) -> Int {
  claim if succeeds {
    if goal.disk is some(disk) {
      last FileInfo.disk_space(folder) returned :ok(space)
        and folder == disk.path()
        and result == min(goal.budget.bytes, space.available)
    } else {
      result == goal.budget.bytes
    }
  }

  disk = goal.disk else return goal.budget.bytes
  space = match FileInfo.disk_space(disk.path()) {
    :ok(found) => found
    :failed(reason) => fail io.error(disk.path(), reason)
  }

  if space.available >= goal.budget.bytes { return goal.budget.bytes }
  messages.warn("the budget is lowered to the {report.size(space.available)} that's free in {disk}")
  space.available
}

fn list_changes(
  processes: [Measured],
  chosen: [Settings],
  listed: Size,
  covers_children: Bool,
) -> apply.Changes {
  var targets = List<Target>()
  for at, measured in processes {
    if measured.is_passed_over { continue }
    targets.push(Target {
      identity: measured.identity(),
      is_listed: at < listed,
      needs: measured.estimates,
      original: measured.settings,
      planned: chosen[at],
    })
  }

  apply.Changes { targets, surveyed: processes.map(each => each.identity()), covers_children }
}

// Returns the plan's table, or none for a round that has nothing to do or was stopped in time.
fn fit(pids: [Pid], goal: Goal, mode: Mode, edit family: Family, edit messages: Messages) -> Text? {
  claim if mode is :plan { apply.carry_out never called }

  // The planner gets my options, and my processes as they were measured, with their headroom, or
  // their stand-ins.
  claim before pass_over(grown, listed, max_limit, _) {
    max_limit == held_to_max_limit(process.unlimited, goal)
      and last survey_for returned found
      and listed == found.listed.size
      and with_headroom(grown, found.processes(), goal.headroom.bytes)
  }

  claim before planner.make(candidates, budget, ranking) {
    ranking == goal.rank.kinds
      and budget.crashes == goal.crashes
      and last usable_bytes(given, _) returned bytes
      and given == goal
      and budget.bytes == bytes
      and last survey_for(listed, asked, _, _) returned found
      and listed == pids
      and asked == goal
      and budget.servers == found.servers()
      and last pass_over returned processes
      and candidates.size == processes.size
      and every at, candidate in candidates {
        candidate.ceiling == held_to_max_limit(processes[at].ceiling, goal)
          and candidate.estimates == processes[at].estimates
      }
  }

  // The plan is applied to those same processes, and it's safe for them.
  claim before list_changes(processes, chosen, listed, _) {
    last survey_for returned found
      and listed == found.listed.size
      and last planner.make returned planned
      and planned == chosen
      and last pass_over returned prepared
      and prepared == processes
      and last usable_bytes returned usable
      and is_safe(chosen, processes, found, goal, usable)
  }

  claim before list_changes(processes, _, listed, covers_children) {
    if mode is :apply and not goal.children { listed == processes.size and not covers_children }
  }

  // What's printed is that plan too.
  claim before report.choices(processes, budget, chosen, _) {
    last pass_over returned prepared
      and prepared == processes
      and last planner.make(_, given, _) returned planned
      and given == budget
      and planned == chosen
  }

  // A later round holds the measured settings up to that plan, and changes none if they serve.
  claim before planner.still_serves(candidates, budget, max_limit, current, chosen) {
    max_limit == held_to_max_limit(process.unlimited, goal)
      and last pass_over returned processes
      and current == processes.map(each => each.settings)
      and last planner.make(planned_for, given, _) returned planned
      and planned_for == candidates
      and given == budget
      and planned == chosen
  }

  claim before apply.carry_out(_) {
    if mode is :later_round { last planner.still_serves returned false }
  }

  // A round that finds nothing to do leaves no limit above --max-limit either.
  claim if succeeds and result is none {
    is_stopping returned true
      or (last survey_for returned found
        and every measured in found.processes() { is_within_max_limit(measured.settings, goal) })
  }

  claim if succeeds and result is none {
    mode is :first_round | :later_round
      and (planner.still_serves returned true
        or is_stopping returned true
        or (last survey_for returned found and found.processes().is_empty()))
  }

  claim if succeeds and result is not none and mode is not :plan { apply.carry_out returned _ }
  claim (fails NothingFits) == (planner.make failed _)

  found = survey_for(pids, goal, mode, edit family)
  var grown = found.processes()
  if mode is :later_round and grown.is_empty() { return none }

  max_limit = goal.highest_limit()
  add_headroom(edit grown, goal.headroom.bytes)
  processes = pass_over(grown, found.listed.size, max_limit, edit messages)
  budget = Budget {
    bytes: usable_bytes(goal, edit messages),
    crashes: goal.crashes,
    servers: found.servers(),
  }

  candidates = processes.map(each => each.candidate(max_limit))
  chosen = planner.make(candidates, budget, goal.rank.kinds) catch shortfall {
    fail NothingFits { explanation: report.shortfall(processes, budget, max_limit, shortfall) }
  }

  for warning in warnings.find(processes, budget, goal.rank.kinds, chosen, found.covers_children) {
    messages.warn(warning)
  }

  // Half of the new settings and half of the old ones might not fit any budget, so no signal may
  // interrupt the changes.
  var outcome = apply.Outcome {}
  match mode {
    :plan => {}
    :apply => outcome = sockets.ignore_signals(
      stop_signals,
      () => apply.carry_out(
        list_changes(processes, chosen, found.listed.size, found.covers_children)
      ),
    )
    :first_round | :later_round => {
      current = processes.map(each => each.settings)
      if mode is :later_round
          and planner.still_serves(candidates, budget, max_limit, current, chosen) {
        return none
      }

      if is_stopping() { return none }
      outcome = tasks.uncanceled(
        forever,
        () => apply.carry_out(
          list_changes(processes, chosen, found.listed.size, found.covers_children)
        ),
      ) catch abandoned {
        family.add(abandoned.late_children)
        fail abandoned
      }

      family.add(outcome.late_children)
    }
  }

  for pid in outcome.exited { messages.warn("process {pid} has exited meanwhile") }
  for capped in outcome.capped {
    if capped.target.needs.under(essential) > capped.hard_limit {
      messages.warn(report.capped_too_low(capped))
    }
  }

  report.choices(processes, budget, chosen, outcome)
}

// The pause lets a signal that came while measuring cancel this task.
fn is_stopping() -> Bool { tasks.sleep(1ms) is not :woke }

fn fit_once(pids: [Pid], goal: Goal, mode: Mode, edit messages: Messages) {
  var family = Family.of([], [])
  if fit(pids, goal, mode, edit family, edit messages) is some(shown) { Console.print(shown) }
}

// Runs until no process is left, or the task is canceled.
fn watch(pids: [Pid], goal: Goal, pause: Duration, edit messages: Messages) {
  var family = Family.of([], [])
  run_round(pids, goal, :first_round, edit family, edit messages)
  while tasks.sleep(pause) is :woke {
    family.drop_exited()
    if family.is_empty() { return }

    messages.next_round()
    _ = report_failure(
      edit messages,
      (edit shown) => run_round(pids, goal, :later_round, edit family, edit shown),
    )
  }
}

fn run_round(pids: [Pid], goal: Goal, mode: Mode, edit family: Family, edit messages: Messages) {
  applied = {
    _turn = apply.wait_for_turn()
    fit(pids, goal, mode, edit family, edit messages)
  } catch e {
    // Waits and reads fail once a signal has canceled the task.
    if e is io.Error(_) | process.ReadError(_) and tasks.is_canceled() { return }
    fail e
  }

  shown = applied else return
  print_table(shown) catch e { messages.warn("can't print the table: {e.unquoted()}") }
}

// Console.print would hold up a signal for as long as nobody reads.
fn print_table(shown: Str) {
  if not tasks.is_canceled() { return io.write_stdout("{shown}\n") }
  tasks.uncanceled(5s, () => io.write_stdout("{shown}\n"))
}

fn run(action: Action, edit messages: Messages) {
  match action {
    :kinds => Console.print(report.kinds())
    :regions(pid) => Console.print(report.regions(process.inspect(pid)))
    :estimate(pids, options) => {
      measured = measure(pids)
      Console.print(
        if options.all_filters { report.all_filters(measured) } else { report.estimates(measured) }
      )
    }
    :plan(pids, goal) => fit_once(pids, goal, :plan, edit messages)
    :apply(pids, goal) => {
      _turn = apply.wait_for_turn()
      fit_once(pids, goal, :apply, edit messages)
    }
    :watch(pids, goal, options) => sockets.receive_signals(
      stop_signals,
      signals => tasks.cancel_when(
        () => watch(pids, goal, Duration.from_seconds(options.pause), edit messages),
        () => { _ = signals.next() },
      ),
    )
  }
}

// Returns the exit code.
fn report_failure(
  edit messages: Messages,
  work: fn(
    edit Messages,
  ) fails process.ReadError | io.Error | OnlyItself | BadInput | NothingFits | apply.Abandoned,
) -> u8 {
  work(edit messages) catch e {
    (exit_code, message) = match e {
      process.ReadError(error) => (bad_input, error.message())
      io.Error(error) => (bad_input, "{error.unquoted()}")
      OnlyItself(error) => (bad_input, "process {error.pid} is corefit itself")
      BadInput(error) => (bad_input, error.explanation)
      NothingFits(error) => (nothing_fits, error.explanation)
      apply.Abandoned(error) => (change_failed, report.abandoned(error))
    }

    messages.complain(message)
    return exit_code
  }

  0
}

fn main() -> u8 {
  // `watch` goes on whatever happens in a later round.
  claim if fit(mode: :later_round) called { result == 0 }
  claim if planner.make failed _ and fit(mode: :later_round) never called { result == nothing_fits }
  claim if apply.carry_out failed _ and fit(mode: :later_round) never called {
    result == change_failed
  }

  claim if apply.carry_out returned _ { result == 0 }

  action = cli.read<Action>("corefit", reject_repeats: true) catch e { return cli.report(e) }

  // reject_repeats only covers the options that take a value.
  if Env.args().count(argument => argument == "--children") > 1 {
    return cli.report(cli.invalid("corefit", "--children was given twice"))
  }

  var messages = Messages.new()
  report_failure(edit messages, (edit shown) => run(action, edit shown))
}
