// The signals that ask an upgrade or a rollback to stop. One of them cancels its work, which ends
// any wait or running step. Work that doesn't wait has to `check`.
import tasks
import unix { SignalKind }
import ./failure { Failure }

pub const signals: List<SignalKind> = [:term, :int, :hup]

// Fails if the work has been canceled.
pub fn check() {
  if not tasks.yield_now() {
    fail Failure { kind: :cut_short, message: "it was interrupted" }
  }
}
