// Takes a folder toward a newer format, a step at a time, for as long as everyone can read it.
import io
import sockets { SignalQueue }
import ./commands { Relay }
import ./drafts { Draft }
import ./failure { Failure }
import ./formats { Format, Formats }
import ./history
import ./interruptions
import ./leftovers
import ./outcomes { Outcome, check_readers }
import ./patience { Patience }
import ./roster { Member, Roster }
import ./scratch
import ./shared_folder { SharedFolder }
import ./swaps { Sealed }
import ./turns { Turn }

// `steps` is a folder of programs with names such as 1-to-2. `wait` is as in --wait.
// `newcomer_reads` has the formats of whoever is going to join afterward, if anyone is.
pub data Goal { format: Format, steps: Path, wait: Duration, newcomer_reads: Formats? = none }
  where if newcomer_reads is some(reads) { reads.has(format) } else { true }

fn Goal.may_stop_at(self, format: Format) -> Bool {
  if @newcomer_reads is some(reads) { reads.has(format) } else { true }
}

// Whether the way from `start` to a format at which the upgrade may stop was seen to have each of
// its steps, and nobody on this roster who can't read a format on it.
spec fn saw_way_on(goal: Goal, locked: Roster, start: Format) -> Bool {
  last Roster.living(locked) returned living and any landing: Format {
    goal.may_stop_at(landing) and start <= landing and every format in start..=landing {
      (every member in living { member.participant.reads.has(format) })
        and any find_step(_, to) returned _ { to == format }
    }
  }
}

// `made` has the formats that this run moved the folder to.
pub data Upgraded { made: List<Format>, outcome: Outcome }

// It stops at the first of `signals` to come.
pub fn upgrade(folder: SharedFolder, goal: Goal, signals: SignalQueue) -> Upgraded {
  // There's a report unless the format can't be read, and it has an obstacle if the folder is
  // short of the goal.
  claim if succeeds {
    last SharedFolder.format(folder) returned now and result.outcome.format == now
  }

  claim if succeeds and result.outcome.obstacles.is_empty() { result.outcome.format >= goal.format }

  claim if fails { SharedFolder.peek_format failed _ }

  claim before Sealed.swap_in(sealed, locked) { saw_way_on(goal, locked, sealed.format) }

  var made = List<Format>()
  var outcome = outcomes.pursue(
    folder,
    goal.wait,
    signals,
    is_goal: format => format >= goal.format,
    work: (edit patience) => advance(folder, goal, edit patience, edit made),
  )

  // A rollback that was next in the queue may have undone the work already.
  if outcome.obstacles.is_empty() and outcome.format < goal.format {
    outcome.obstacles.push(:failed(failure.held()))
  }

  Upgraded { made, outcome }
}

fn advance(folder: SharedFolder, goal: Goal, edit patience: Patience, edit made: List<Format>) {
  claim before take_steps(turn, toward, _, _) {
    turn.folder == folder
      and turn.access is :writing
      and toward.format == goal.format
      and toward.newcomer_reads == goal.newcomer_reads
      and any turns.obtain(_, _, _, _) returned obtained { obtained == turn }
  }

  claim before Sealed.swap_in(sealed, locked) { saw_way_on(goal, locked, sealed.format) }

  // Nobody is made to pause if there's nothing to do, or if the first step is bound to be refused.
  if not scratch.exists(folder) and next_step(folder, goal, patience) is none { return }

  turn = turns.obtain(folder, "upgrade to format {goal.format}", :writing, patience)
  take_steps(turn, goal, edit patience, edit made)
}

// It borrows the turn, so that's held from the choice of each step until its swap.
fn take_steps(turn: Turn, goal: Goal, edit patience: Patience, edit made: List<Format>) {
  // Each step is chosen afresh, after the one before it. None follows a step that failed.
  claim before take_step(held, step, _, _, _, _) {
    held == turn
      and last next_step(turn.folder, goal) returned some(chosen)
      and chosen == step
      and take_step never failed
      and after take_step(_, _, _, _, _, _) returned _ { next_step returned _ }
  }

  claim before Sealed.swap_in(sealed, locked) { saw_way_on(goal, locked, sealed.format) }

  // What's left of undone data has gone before a step, which could make it look kept.
  claim before take_step(_, _, _, _, _, _) { last leftovers.clear(turn) returned _ }
  claim before leftovers.clear(held) { held == turn }

  // It stops without a failure only at the goal.
  claim if succeeds { last next_step returned none }

  folder = turn.folder
  relay = Relay()
  leftovers.clear(turn)
  while next_step(folder, goal, patience) is some(step) {
    patience.begin_long_work()
    take_step(turn, step, goal, patience, relay, edit made) catch e {
      leftovers.clear_or_warn(turn)
      fail e
    }

    leftovers.clear(turn)
  }
}

data Step { from: Format, to: Format, program: Text }

// Returns none if the folder has reached the goal, and fails if it can't go on.
fn next_step(folder: SharedFolder, goal: Goal, patience: Patience) -> Step? {
  claim if succeeds {
    last SharedFolder.format(folder) returned now and match result {
      some(step) => step.from == now and step.to == now + 1 and step.to <= goal.format
      none => now >= goal.format
    }
  }

  claim if succeeds and result is some(step) {
    any io.real_path(path) returned steps {
      path == goal.steps
        and step.program
          == steps + "/" + signed_decimal(step.from) + "-to-" + signed_decimal(step.to)
    }
  }

  claim if succeeds and result is not none { last history.is_held(folder) returned false }

  locked = Roster.lock(folder, patience.for_roster())
  from = locked.format()
  if from >= goal.format { return none }
  if history.is_held(folder) { fail failure.held() }
  to = from + 1
  living = locked.living()
  check_readers(living, to)
  program = find_step(goal, to)
  look_ahead(living, goal, to)
  Step { from, to, program }
}

// Fails at the first obstacle between `start` and a format at which the upgrade may stop.
fn look_ahead(living: [Member], goal: Goal, start: Format) {
  require start <= goal.format
  claim if succeeds {
    any landing in start..=goal.format {
      goal.may_stop_at(landing) and every format in start + 1..=landing {
        find_step(goal, format) returned _
          and every member in living { member.participant.reads.has(format) }
      }
    }
  }

  var format = start
  while not goal.may_stop_at(format) {
    invariant start <= format <= goal.format
    invariant every passed in start + 1..=format {
      find_step(goal, passed) returned _
        and every member in living { member.participant.reads.has(passed) }
    }

    format += 1
    check_readers(living, format)
    _ = find_step(goal, format)
  }
}

// Returns the path of the step that leads to this format.
fn find_step(goal: Goal, to: Format) -> Text {
  name = "{to - 1}-to-{to}"
  steps = io.real_path(goal.steps) catch io.Error { reason: :missing, path, .. } {
    fail no_step(name, path)
  }

  if not io.exists("{goal.steps}/{name}") { fail no_step(name, steps) }
  program = "{steps}/{name}"
  if goal.newcomer_reads is not none { commands.check_step(program) }
  program
}

fn no_step(name: Str, folder: Str) -> Failure {
  Failure { kind: :not_found, message: "there's no step {name} in {folder}" }
}

fn take_step(
  turn: Turn,
  step: Step,
  goal: Goal,
  patience: Patience,
  relay: Relay,
  edit made: List<Format>,
) {
  // The step runs once, on a copy that was made in this turn.
  claim commands.run_step.calls.size <= 1 and drafts.begin.calls.size <= 1
  claim before commands.run_step(program, data, badge, variables, _) {
    program == step.program
      and badge == turn.badge
      and turns.points_to(variables, data, step.from)
      and last drafts.begin(turn.folder) returned draft
      and data == draft.data_path(turn.folder)
  }

  // Only the whole result of that run is published, with the next number, and only once.
  claim before Draft.seal(draft, within, _) {
    within == turn.folder and drafts.begin returned draft and commands.run_step returned _
  }

  claim before Sealed.swap_in(sealed, locked) {
    locked.folder == turn.folder and Draft.seal returned sealed and sealed.format == step.to
  }

  claim Sealed.swap_in.calls.size <= 1

  // What the step left is checked before it's sealed.
  claim before Draft.check_result(_, _, _, _) { commands.run_step returned _ }
  claim before Draft.seal(draft, within, _) { Draft.check_result(draft, within) returned _ }

  // The report has the step just if it was published.
  claim succeeds == Sealed.swap_in returned _
  claim made == if succeeds { old made + [step.to] } else { old made }

  folder = turn.folder
  draft = drafts.begin(folder, turn.badge)
  data = draft.data_path(folder)
  interruptions.check()
  commands.run_step(step.program, data, turn.badge, turn.variables(data, step.from), relay)
  draft.check_result(folder, step.program, turn.badge)
  publish(folder, draft.seal(folder, step.to), goal, patience)
  made.push(step.to)
}

// Participants may have joined while the step ran, so they're checked again, and nobody can join
// between that and the swap.
fn publish(folder: SharedFolder, sealed: Sealed, goal: Goal, patience: Patience) {
  claim before Sealed.swap_in(swapped, locked) {
    locked.folder == folder
      and last Roster.living(locked) returned living
      and every member in living { member.participant.reads.has(swapped.format) }
  }

  locked = Roster.lock(folder, patience.for_roster())
  living = locked.living()
  check_readers(living, sealed.format)
  look_ahead(living, goal, sealed.format)
  interruptions.check()
  sealed.swap_in(locked)
}
