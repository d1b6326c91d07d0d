// The ways in which the gate itself gives up.
import io
import ./stderr

// The gate passes on the exit code of a command that it runs, so its own are ones that few use.
pub table Kind | exit_code: u8 {
  refused      | 120
  busy         | 121
  locked       | 121
  cut_short    | 122
  broken       | 125
  not_runnable | 126
  not_found    | 127
}

pub data Failure { kind: Kind, message: Text }

// Prints the message, and returns the exit code.
pub fn Failure.report(self) -> u8 {
  stderr.print(@message)
  @kind.exit_code
}

pub fn locked_roster() -> Failure {
  Failure {
    kind: :locked,
    message: "the roster is locked by another process, which may be suspended",
  }
}

pub fn held() -> Failure { Failure { kind: :refused, message: "held by a rollback" } }

// Runs `work`, and turns an error of the disk's into a Failure, so that there's one kind to catch.
pub fn unify<T: Owned, E>(work: fn() -> T fails Failure | io.Error | E) -> T {
  work() catch io.Error(cause) { fail Failure { kind: :broken, message: cause.unquoted() } }
}
