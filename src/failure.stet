// The ways that a run can fail, with their exit codes and messages.
import io
import system

pub table Cause    | exit_code: u8 {
  methods_disagree | 1
  bad_input        | 2
  write_failed     | 3
}

pub data Failure { cause: Cause, message: Text }

pub fn bad_input(take message: Text) -> Failure { Failure { cause: :bad_input, message } }

pub fn unreadable(error: io.Error) -> Failure { bad_input("{error.unquoted()}") }

pub fn unwritable(error: io.Error) -> Failure {
  Failure { cause: :write_failed, message: "{error.unquoted()}" }
}

pub fn incomplete_output(error: io.Error) -> Failure {
  Failure { cause: :write_failed, message: "the output is incomplete: {error.unquoted()}" }
}

// Prints the message on standard error, with any control characters escaped, and returns the exit
// code.
pub fn Failure.report(self) -> u8 {
  io.report(@cause.exit_code, "postings: {system.unquoted_line(@message)}")
}
