// corefit: predicts the size of crash dumps, and chooses contents that fit a disk budget.
import cli
import io
import ./measured { Measured }
import ./process { Pid }
import ./report

// Makes the crash dumps of running processes fit a disk budget.
type Action =
  | kinds                                  // list the kinds of memory that can be ranked
  | regions(pid: Pid)                      // classify each region of a process's memory
  | estimate(pids: Pids, EstimateOptions)  // predict the size of each process's dump

type Pids = List<Pid> where it.size > 0

data EstimateOptions {
  all_filters: Bool,  // give the size in bytes under each of the 512 filters
}

Action is cli.Cli
EstimateOptions is cli.Cli

const bad_input: u8 = 2

// A process that's listed twice can still only crash once.
fn measure(pids: [Pid]) -> List<Measured> { Set.of(pids).keys().map(pid => Measured.of(pid)) }

fn run(action: Action) {
  match action {
    :kinds => Console.print(report.kinds())
    :regions(pid) => Console.print(report.regions(process.inspect(pid)))
    :estimate(pids, options) => {
      measured = measure(pids)
      Console.print(
        if options.all_filters { report.all_filters(measured) } else { report.estimates(measured) }
      )
    }
  }
}

fn complain(exit_code: u8, message: Str) -> u8 {
  io.print_error("corefit: {message}")
  exit_code
}

fn main() -> u8 {
  action = cli.read<Action>("corefit") catch e { return cli.report(e) }
  run(action) catch e { return complain(bad_input, e.message()) }
  0
}
