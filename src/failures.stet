// The message and the exit code for each way that a command can fail.
import io
import ./apply { Abandoned }
import ./messages { Messages }
import ./plan { NothingFits }
import ./process { ReadError }
import ./report
import ./roster { TooLarge }
import ./survey { OnlyItself }

pub const nothing_fits: u8 = 1
pub const bad_input: u8 = 2
pub const change_failed: u8 = 3

// Does the work, and says why if it fails. Returns the exit code.
pub fn report_any(
  edit messages: Messages,
  work: fn(
    edit Messages,
  ) fails ReadError | io.Error | OnlyItself | TooLarge | NothingFits | Abandoned,
) -> u8 {
  work(edit messages) catch e {
    (exit_code, message) = match e {
      ReadError(error) => (bad_input, error.message())
      io.Error(error) => (bad_input, "{error.unquoted()}")
      OnlyItself(error) => (bad_input, "process {error.pid} is corefit itself")
      TooLarge(_) => (bad_input, "the dumps and their headroom add up to over 64 PiB")
      NothingFits(error) => (nothing_fits, error.explanation)
      Abandoned(error) => (change_failed, report.abandoned(error))
    }

    messages.complain(message)
    return exit_code
  }

  0
}
