// The ways in which the gate itself gives up.

// The gate passes on the exit code of a command that it runs, so its own are ones that few use.
pub table Kind | exit_code: u8 {
  broken       | 125
}

pub data Failure { kind: Kind, message: Text }
