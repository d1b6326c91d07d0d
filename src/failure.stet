// The ways in which the gate itself gives up.
import io

// The gate passes on the exit code of a command that it runs, so its own are ones that few use.
pub table Kind | exit_code: u8 {
  refused      | 120
  busy         | 121
  locked       | 121
  cut_short    | 122
  broken       | 125
  not_runnable | 126
  not_found    | 127
}

pub data Failure { kind: Kind, message: Text }

pub fn locked_roster() -> Failure {
  Failure {
    kind: :locked,
    message: "the roster is locked by another process, which may be suspended",
  }
}

pub fn held() -> Failure { Failure { kind: :refused, message: "held by a rollback" } }

pub fn of(cause: io.Error) -> Failure { Failure { kind: :broken, message: cause.unquoted() } }
