// corefit: predicts the size of crash dumps, and chooses contents that fit a disk budget.
import cli
import io
import ./process { Pid }
import ./report

// Makes the crash dumps of running processes fit a disk budget.
type Action =
  | kinds              // list the kinds of memory that can be ranked
  | regions(pid: Pid)  // classify each region of a process's memory

Action is cli.Cli

const bad_input: u8 = 2

fn run(action: Action) {
  match action {
    :kinds => Console.print(report.kinds())
    :regions(pid) => Console.print(report.regions(process.inspect(pid)))
  }
}

fn complain(exit_code: u8, message: Str) -> u8 {
  io.print_error("corefit: {message}")
  exit_code
}

fn main() -> u8 {
  action = cli.read<Action>("corefit") catch e { return cli.report(e) }
  run(action) catch e { return complain(bad_input, e.message()) }
  0
}
