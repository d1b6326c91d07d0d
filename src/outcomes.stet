// Runs the work of moving a folder to another format, and finds out how that ended.
import io
import sockets { SignalQueue }
import tasks
import unix { SignalKind }
import ./failure { Failure }
import ./formats { Format }
import ./patience { Patience }
import ./roster { Member, Roster }
import ./shared_folder { SharedFolder }
import ./swaps

pub data Blocked { format: Format, by: List<Member> }

pub fn check_readers(living: [Member], format: Format) {
  claim succeeds == every member in living { member.participant.reads.has(format) }
  claim if fails Blocked(blocked) {
    blocked.format == format
      and blocked.by == living.filter(member => not member.participant.reads.has(format))
  }

  blockers = living.filter(member => not member.participant.may(:reading, format))
  if not blockers.is_empty() { fail Blocked { format, by: blockers } }
}

pub type Obstacle = blocked(Blocked) | failed(Failure) | interrupted(SignalKind)

// `format` is where the folder is now. `is_roster_locked` says that it gave up waiting to see who
// is read-only.
pub data Outcome {
  format: Format,
  obstacle: Obstacle?,
  read_only: List<Member>,
  is_roster_locked: Bool,
}

pub fn Outcome.exit_code(self) -> u8 {
  match @obstacle {
    some(:blocked(_)) => failure.Kind.refused.exit_code
    some(:failed(problem)) => problem.kind.exit_code
    some(:interrupted(signal)) => signal.exit_code()
    none => 0
  }
}

// Runs `work` until it ends, or the first of `signals` comes. `wait` is as in --wait.
pub fn pursue(
  folder: SharedFolder,
  wait: Duration,
  signals: SignalQueue,
  is_goal: fn(Format) -> Bool,
  work: fn(edit Patience) fails Blocked | Failure | io.Error,
) -> Outcome {
  ((obstacle, roll), signal) = tasks.race(() => attempt(folder, wait, work), () => signals.next())
  if (signal else signals.next(wait: 0s)) is some(kind) {
    return conclude(folder, is_goal, :interrupted(kind), call_roll(folder, patience.moment))
  }

  conclude(folder, is_goal, obstacle, roll)
}

// Returns what stopped it, if anything did, and who was alive afterward.
fn attempt(
  folder: SharedFolder,
  wait: Duration,
  work: fn(edit Patience) fails Blocked | Failure | io.Error,
) -> (Obstacle?, Roll) {
  var patience = Patience(wait)
  var obstacle: Obstacle? = none
  failure.unify(() => work(edit patience)) catch e {
    obstacle = match e {
      Blocked(blocked) => :blocked(blocked)
      Failure(known) => :failed(known)
    }
  }

  has_given_up = obstacle is some(:failed(Failure { kind: :locked, .. }))
  (obstacle, call_roll(folder, if has_given_up { 0s } else { patience.for_roster() }))
}

// Who is alive, or why that isn't known.
data Roll { living: List<Member> = [], setback: Failure? = none }

fn call_roll(folder: SharedFolder, wait: Duration) -> Roll {
  failure.unify(() => Roll { living: Roster.lock(folder, wait).living() }) catch setback {
    Roll { setback }
  }
}

// Sees where the work has left the folder. Whatever else fails now, the report has to say that.
fn conclude(
  folder: SharedFolder,
  is_goal: fn(Format) -> Bool,
  take met: Obstacle?,
  roll: Roll,
) -> Outcome {
  var setback = roll.setback
  format = folder.peek_format()
  failure.unify(() => swaps.settle(folder)) catch problem { setback = setback else problem }

  // A rival may have done the work while we waited, and then kept the turn to go further.
  var obstacle = met
  if is_goal(format) and obstacle is some(:failed(Failure { kind: :busy, .. })) { obstacle = none }

  if obstacle is none and setback is some(problem) { obstacle = :failed(problem) }
  read_only = roll.living.filter(member => not member.participant.may(:writing, format))
  Outcome { format, obstacle, read_only, is_roster_locked: setback?.kind == :locked }
}
