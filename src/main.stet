// corefit: predicts the size of crash dumps, and chooses contents that fit a disk budget.
import cli
import ./report

// Makes the crash dumps of running processes fit a disk budget.
type Action =
  | kinds  // list the kinds of memory that can be ranked

Action is cli.Cli

fn main() -> u8 {
  action = cli.read<Action>("corefit") catch e { return cli.report(e) }
  match action {
    :kinds => Console.print(report.kinds())
  }

  0
}
