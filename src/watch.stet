// The rounds of `watch`. A signal stops it by canceling its task.
import io
import tasks
import ./apply { Abandoned }
import ./failures
import ./family { Family }
import ./goal { Goal }
import ./messages { Messages }
import ./plan { NothingFits, Plan, is_within_max_limit }
import ./process { Pid, ReadError }
import ./roster { TooLarge }
import ./survey { OnlyItself, Survey }

// Runs until no process is left, or the task is canceled. Only the first round can make it fail.
pub fn run(pids: [Pid], goal: Goal, pause: Duration, edit messages: Messages) {
  claim never uses apply.carry_out except [first_round, later_round]
  claim first_round.calls.size <= 1

  var family = Family.of([], [])
  show(in_turn(() => first_round(pids, goal, edit family, edit messages)), edit messages)
  while tasks.sleep(pause) is :woke {
    family.drop_exited()
    if family.is_empty() { return }

    messages.next_round()
    _ = failures.report_any(edit messages, (edit shown) => {
      show(in_turn(() => later_round(goal, edit family, edit shown)), edit shown)
    })
  }
}

// This is `apply --children`, and it finds the family. Returns the table, unless it's stopped.
fn first_round(pids: [Pid], goal: Goal, edit family: Family, edit messages: Messages) -> Text? {
  claim before Plan.make(survey, _, _) { last Survey.of returned found and found == survey }
  claim if succeeds {
    if result is none { is_stopping returned true } else { apply.carry_out returned _ }
  }

  survey = Survey.of(pids, covers_children: true)
  family = survey.family()
  carry_out(Plan.make(survey, goal, edit messages), edit family, edit messages)
}

// Returns the table, unless there's nothing to do or it's stopped.
fn later_round(goal: Goal, edit family: Family, edit messages: Messages) -> Text? {
  claim before Plan.make(survey, _, _) { last Survey.again returned found and found == survey }

  // It holds the measured settings up to the new plan, and changes none if they serve.
  claim before Plan.is_served(plan) { last Plan.make returned made and made == plan }
  claim before apply.carry_out(_) { last Plan.is_served returned false }
  claim if succeeds and result is not none { apply.carry_out returned _ }
  claim if succeeds and result is none {
    Plan.is_served returned true
      or is_stopping returned true
      or (last Survey.again returned found and found.is_empty())
  }

  // A round that finds nothing to do leaves no limit above --max-limit either.
  claim if succeeds and result is none {
    is_stopping returned true
      or (last Survey.again returned found and every measured in found.listed + found.descendants {
        is_within_max_limit(measured.settings.limit, goal)
      })
  }

  survey = Survey.again(edit family)
  if survey.is_empty() { return none }
  plan = Plan.make(survey, goal, edit messages)
  if plan.is_served() { return none }
  carry_out(plan, edit family, edit messages)
}

// Once the changes have begun, a signal has to wait for them.
fn carry_out(plan: Plan, edit family: Family, edit messages: Messages) -> Text? {
  if is_stopping() { return none }
  outcome = tasks.uncanceled(forever, () => apply.carry_out(plan.changes())) catch abandoned {
    family.add(abandoned.late_children)
    fail abandoned
  }

  family.add(outcome.late_children)
  plan.describe(outcome, edit messages)
}

// The pause lets a signal that came while measuring cancel this task.
fn is_stopping() -> Bool { tasks.sleep(1ms) is not :woke }

// Keeps other runs waiting for just this round.
fn in_turn(
  round: fn() -> Text? fails ReadError | io.Error | OnlyItself | TooLarge | NothingFits | Abandoned,
) -> Text? {
  {
    _turn = apply.wait_for_turn()
    round()
  } catch e {
    // Waits and reads fail once a signal has canceled the task.
    if e is io.Error(_) | ReadError(_) and tasks.is_canceled() { return none }
    fail e
  }
}

fn show(table: Text?, edit messages: Messages) {
  text = table else return
  print_table(text) catch e { messages.warn("can't print the table: {e.unquoted()}") }
}

// Console.print would hold up a signal for as long as nobody reads.
fn print_table(shown: Str) {
  if not tasks.is_canceled() { return io.write_stdout("{shown}\n") }
  tasks.uncanceled(5s, () => io.write_stdout("{shown}\n"))
}
