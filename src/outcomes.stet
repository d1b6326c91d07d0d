// Runs the work of moving a folder to another format, and finds out how that ended.
import io
import sockets { SignalQueue }
import tasks
import unix { SignalKind }
import ./failure { Failure }
import ./formats { Format }
import ./patience { Patience }
import ./roster { Member, Roster }
import ./shared_folder { SharedFolder }
import ./swaps

pub data Blocked { format: Format, by: List<Member> }

pub fn check_readers(living: [Member], format: Format) {
  claim succeeds == every member in living { member.participant.reads.has(format) }
  claim if fails Blocked(blocked) {
    blocked.format == format
      and blocked.by == living.filter(member => not member.participant.reads.has(format))
  }

  blockers = living.filter(member => not member.participant.may(:reading, format))
  if not blockers.is_empty() { fail Blocked { format, by: blockers } }
}

pub type Obstacle = blocked(Blocked) | failed(Failure) | interrupted(SignalKind)

fn Obstacle.is_locked_roster(self) -> Bool { self is :failed(Failure { kind: :locked, .. }) }

// `format` is where the folder is now. `obstacles` has those that the report tells of, and the
// first of them is what stopped the work.
pub data Outcome { format: Format, obstacles: List<Obstacle>, read_only: List<Member> }

pub fn Outcome.exit_code(self) -> u8 {
  match @obstacles.first() {
    some(:blocked(_)) => failure.Kind.refused.exit_code
    some(:failed(problem)) => problem.kind.exit_code
    some(:interrupted(signal)) => signal.exit_code()
    none => 0
  }
}

// Every obstacle so far, in the order that they were met, and who was alive after the work.
type Findings { met: List<Obstacle> = [], living: List<Member> = [] }

// Runs `work`, and notes whatever stops it.
fn Findings.note(edit self, work: fn() fails Blocked | Failure | io.Error) {
  failure.unify(work) catch e {
    @met.push(match e {
      Blocked(blocked) => :blocked(blocked)
      Failure(problem) => :failed(problem)
    })
  }
}

fn Findings.call_roll(edit self, folder: SharedFolder, wait: Duration) {
  var living = List<Member>()
  @note(() => living = Roster.lock(folder, wait).living())
  @living = living
}

// Runs `work` until it ends, or the first of `signals` comes. `wait` is as in --wait.
pub fn pursue(
  folder: SharedFolder,
  wait: Duration,
  signals: SignalQueue,
  is_goal: fn(Format) -> Bool,
  work: fn(edit Patience) fails Blocked | Failure | io.Error,
) -> Outcome {
  var (findings, signal) = tasks.race(() => attempt(folder, wait, work), () => signals.next())
  if (signal else signals.next(wait: 0s)) is some(kind) {
    findings = Findings { met: [:interrupted(kind)] }
    findings.call_roll(folder, patience.moment)
  }

  conclude(folder, is_goal, findings)
}

fn attempt(
  folder: SharedFolder,
  wait: Duration,
  work: fn(edit Patience) fails Blocked | Failure | io.Error,
) -> Findings {
  var patience = Patience(wait), findings = Findings {}
  findings.note(() => work(edit patience))
  has_given_up = findings.met.any(obstacle => obstacle.is_locked_roster())
  findings.call_roll(folder, if has_given_up { 0s } else { patience.for_roster() })
  findings
}

// Sees where the work has left the folder. Whatever else fails now, the report has to say that.
fn conclude(folder: SharedFolder, is_goal: fn(Format) -> Bool, take findings: Findings) -> Outcome {
  format = folder.peek_format()
  findings.note(() => swaps.settle(folder))

  // A rival may have done the work while we waited, and then kept the turn to go further.
  if is_goal(format) {
    findings.met.retain(obstacle => obstacle is not :failed(Failure { kind: :busy, .. }))
  }

  read_only = findings.living.filter(member => not member.participant.may(:writing, format))
  Outcome { format, obstacles: worth_reporting(findings.met), read_only }
}

// A report gives the first obstacle. Unless that's a signal, it also tells of a locked roster,
// which is why it can't say who is read-only.
fn worth_reporting(met: [Obstacle]) -> List<Obstacle> {
  first = met.first() else return []
  if first is :interrupted(_) or first.is_locked_roster() { return [first] }
  [first] + met.filter(obstacle => obstacle.is_locked_roster())
}
