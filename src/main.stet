// formatgate: reads the command line, runs the command and reports a failure.
import cli
import exec
import io
import printf
import sockets
import system
import unix { SignalKind }
import ./badges
import ./commands { Words }
import ./drafts
import ./failure { Failure }
import ./forgetting
import ./formats { Format, Formats }
import ./history
import ./interruptions
import ./leftovers
import ./marks
import ./outcomes
import ./participant { Access, Name, Participant }
import ./patience { Patience }
import ./report
import ./rollbacks
import ./roster { Roster }
import ./saves
import ./shared_folder { SharedFolder }
import ./stderr
import ./swaps
import ./turns
import ./upgrades { Goal }

// Nothing else in the gate changes a file or a lock, so nothing else moves the format or unlocks.
claim never uses files except [
  files.read,
  exec.Exec.spawn,
  io.Folder.open_to_edit,
  shared_folder.create,
  shared_folder.SharedFolder.lock_roster,
  badges.issue,
  badges.wait_for_release,
  drafts.begin,
  drafts.Draft.check_result,
  drafts.Draft.seal,
  rollbacks.recall,
  swaps.Sealed.swap_in,
  swaps.settle,
  forgetting.give_up,
  forgetting.Forgotten.delete,
  leftovers.clear,
  history.lift_hold,
  marks.record_write,
  saves.make,
  saves.Save.put_in_place,
  saves.Save.withdraw,
]

// Closing a file would unlock it too, and doesn't count as a change.
claim never uses system.Disk.close except [
  shared_folder.create,
  io.Folder.remove,
  io.Folder.swap,
  drafts.begin,
  drafts.Draft.seal,
  forgetting.give_up,
  forgetting.Forgotten.delete,
  leftovers.clear,
  saves.make,
  saves.Save.put_in_place,
  saves.Save.withdraw,
]

// Each of these has just the callers that are listed, whose claims say when it's safe.
claim never uses io.Folder.swap except [swaps.Sealed.swap_in]
claim never uses swaps.Sealed.swap_in except [upgrades.publish, rollbacks.put_back]
claim never uses rollbacks.put_back except [rollbacks.retreat]
claim never uses rollbacks.recall except [rollbacks.put_back]
claim never uses saves.make except [rollbacks.put_back]
claim never uses saves.Save.put_in_place except [rollbacks.put_back]
claim never uses saves.Save.withdraw except [rollbacks.put_back]
claim never uses upgrades.publish except [upgrades.take_step]

claim never uses exec.Exec.spawn except [
  commands.run_participant,
  commands.run_transaction,
  commands.run_step,
]

claim never uses commands.run_transaction except [turns.transact]
claim never uses commands.run_step except [upgrades.take_step]
claim never uses upgrades.take_step except [upgrades.take_steps]
claim never uses upgrades.take_steps except [upgrades.advance]

claim never uses leftovers.clear except [upgrades.take_steps, rollbacks.retreat, forgetting.forget]

claim never uses forgetting.give_up except [forgetting.forget]
claim never uses forgetting.Forgotten.delete except [forgetting.forget]
claim never uses history.lift_hold except [rollbacks.resume]
claim never uses marks.record_write except [turns.transact]
claim never uses roster.Roster.enroll except [roster.join]

claim never uses shared_folder.SharedFolder.format except [
  roster.Roster.format,
  turns.Turn.format,
  shared_folder.SharedFolder.peek_format,
  shared_folder.SharedFolder.set_first_format,
]

claim never uses shared_folder.SharedFolder.peek_format except [
  shared_folder.SharedFolder.open,
  outcomes.conclude,
]

claim never uses turns.transact except [transact]
claim never uses roster.join except [join]
claim never uses transact except [run]
claim never uses commands.run_participant except [join]
claim never uses roster.Roster.enqueue except [turns.obtain]
claim never uses badges.issue except [roster.Roster.enroll, roster.Roster.enqueue]

// Turns queue up behind a command that waits for a quiet one, so by default it doesn't for long.
const quiet_turn_wait = 30s

// Lets old and new programs share a data folder, and upgrades its format when all can read it.
type Request =
  | init(folder: cli.File, Init)  // set up a shared folder, unless that's been done
  | join(folder: cli.File, command: Words, Join)  // run a command as a participant
  | read(folder: cli.File, command: Words, Transaction)  // run a command in a read turn
  | write(folder: cli.File, command: Words, Transaction)  // run a command in a write turn
  | upgrade(folder: cli.File, Upgrade)  // go as far toward a format as is safe
  | rollback(folder: cli.File, Rollback)  // put back a kept format, and hold the folder there
  | resume(folder: cli.File, Resume)  // lift the hold, so that upgrades can go on
  | forget(folder: cli.File, Forget)  // delete kept formats, to free the disk
  | status(folder: cli.File)  // show the format, what's kept, participants and turns

data Init {
  format: Format,  // the format that its data starts in
}

data Join {
  name: Name,                         // what reports call it, such as "notes 2.1"
  reads: Formats,                     // the formats that it can read, such as 1-3,5
  writes: Formats = Formats.empty(),  // the formats that it can write
  want: Format?,                      // first upgrade toward this format
  steps: cli.File?,                   // the steps for that, as for upgrade
  wait: Duration = quiet_turn_wait,   // how long that waits for a quiet turn
}
  where (want is none) == (steps is none), "--want and --steps go together",
    if want is some(format) { reads.has(format) } else { true }, "--want isn't among --reads"

data Transaction {
  wait: Duration?,  // give up if the turn hasn't come after this long
}

data Upgrade {
  to: Format,                        // the format to reach
  steps: cli.File,                   // a folder of programs called 1-to-2, 2-to-3 and so on
  wait: Duration = quiet_turn_wait,  // give up if there's no quiet turn after this long
}

data Rollback {
  to: Format,                        // the format to go back to
  discard_writes: Bool,              // go back even if that loses write turns
  save_to: cli.File?,                // first copy the data that's replaced to this new folder
  wait: Duration = quiet_turn_wait,  // give up if there's no quiet turn after this long
}

data Resume {
  wait: Duration = quiet_turn_wait,  // give up if there's no quiet turn after this long
}

data Forget {
  before: Format,                    // delete the kept formats below this one
  wait: Duration = quiet_turn_wait,  // give up if there's no quiet turn after this long
}

Request is cli.Cli
Forget is cli.Cli
Resume is cli.Cli
Rollback is cli.Cli { save_to as "--save-to PATH" }
Upgrade is cli.Cli
Transaction is cli.Cli
Join is cli.Cli
Init is cli.Cli

fn init(path: Path, options: Init) -> u8 {
  match shared_folder.create(path, options.format) {
    some(format) => Console.print("already set up, and at format {format}")
    none => Console.print("set up at format {options.format}")
  }

  0
}

fn join(folder: SharedFolder, command: Words, options: Join) -> u8 {
  // The command runs with the badge on which its own formats were registered, and is told its ID.
  claim before commands.run_participant(words, badge, variables) {
    words == command
      and (any variable in variables {
        variable.name == "FORMATGATE_PARTICIPANT" and variable.value == badge.id
      })
      and any roster.join(joined, joiner) returned issued {
        joined == folder
          and issued == badge
          and joiner.reads == options.reads
          and joiner.writes == options.writes
      }
  }

  // One who has been told to stop doesn't go on to join.
  claim before roster.join(_, _) {
    every sockets.SignalQueue.next(_, _) returned signal { signal is none }
  }

  // A newcomer moves the folder only toward a format that it reads, by a way that nobody bars.
  claim before swaps.Sealed.swap_in(sealed, locked) {
    last Roster.living(locked) returned living and any landing: Format {
      options.reads.has(landing)
        and sealed.format <= landing
        and every format in sealed.format..=landing {
          (every member in living { member.participant.reads.has(format) })
            and any upgrades.find_step(_, to) returned _ { to == format }
        }
    }
  }

  // However far this gets, the newcomer carries on if it can read the folder, and isn't told to
  // stop.
  if options.want is some(format) and options.steps is some(steps) {
    goal = Goal { format, steps: steps.path(), wait: options.wait, newcomer_reads: options.reads }
    if upgrade_for_newcomer(folder, goal) is some(signal) { return signal.exit_code() }
  }

  joiner = Participant { name: options.name, reads: options.reads, writes: options.writes }
  badge = roster.join(folder, joiner)
  commands.run_participant(command, badge, [exec.any_env("FORMATGATE_PARTICIPANT", badge.id)])
}

// Returns the signal that came meanwhile, if one did. Standard output is left to the command.
fn upgrade_for_newcomer(folder: SharedFolder, goal: Goal) -> SignalKind? {
  sockets.receive_signals(interruptions.signals, signals => {
    upgraded = upgrades.upgrade(folder, goal, signals)
    outcome = upgraded.outcome
    if not upgraded.made.is_empty() or not outcome.obstacles.is_empty() {
      for line in report.describe_upgrade(upgraded, goal.format) { stderr.print(line) }
    }

    if outcome.obstacles is [:interrupted(signal), ..] {
      some(signal)
    } else {
      signals.next(wait: 0s)
    }
  })
}

fn transact(folder: SharedFolder, access: Access, command: Words, options: Transaction) -> u8 {
  // A turn is judged by the living registration that the caller's environment names.
  claim before turns.transact(within, who, _, _, _) {
    within == folder
      and last Env.get("FORMATGATE_PARTICIPANT") returned some(id)
      and any Roster.find(locked, asked) returned some(member) {
        locked.folder == folder and asked == id and member.participant == who
      }
  }

  id = Env.get("FORMATGATE_PARTICIPANT") else fail Failure {
    kind: :refused,
    message: "turns are for participants. Run this under formatgate join",
  }

  patience = Patience(options.wait else forever)
  member = Roster.lock(folder, patience.for_roster()).find(id) else fail Failure {
    kind: :refused,
    message: "its participant has ended, or joined another folder",
  }

  turns.transact(folder, member.participant, access, command, patience)
}

fn upgrade(folder: SharedFolder, goal: Goal) -> u8 {
  sockets.receive_signals(interruptions.signals, signals => {
    upgraded = upgrades.upgrade(folder, goal, signals)
    print_report(report.describe_upgrade(upgraded, goal.format))
    upgraded.outcome.exit_code()
  })
}

fn roll_back(folder: SharedFolder, options: Rollback) -> u8 {
  target = rollbacks.Target {
    format: options.to,
    wait: options.wait,
    discards_writes: options.discard_writes,
    save_to: options.save_to?.setting(),
  }

  sockets.receive_signals(interruptions.signals, signals => {
    rolled = rollbacks.roll_back(folder, target, signals)
    print_report(report.describe_rollback(rolled, target))
    rolled.outcome.exit_code()
  })
}

fn print_report(lines: [Text]) {
  for line in lines { Console.print(printf.replace_control_chars(line)) }
  _ = Stdout.flush()  // Once signals are no longer caught, one could lose the report.
}

fn resume(folder: SharedFolder, options: Resume) -> u8 {
  Console.print("resumed at format {rollbacks.resume(folder, options.wait)}")
  0
}

fn forget(folder: SharedFolder, options: Forget) -> u8 {
  var exit_code: u8 = 0
  forgetting.forget(folder, options.before, options.wait, (format, problem) => match problem {
    none => Console.print("forgot format {format}")
    some(cause) => {
      message = "format {format} is no longer kept, but can't be deleted: {cause.unquoted()}"
      exit_code = Failure { kind: :broken, message }.report()
    }
  })

  exit_code
}

fn status(folder: SharedFolder) -> u8 {
  locked = Roster.lock(folder, forever)
  format = locked.format()
  past = history.read(folder, format)
  living = locked.living()
  queue = locked.queue()
  _ = take locked  // A slow reader of the output mustn't hold anyone up.

  Console.print("format {format}")
  for line in report.describe_history(past) { Console.print(line) }
  for member in living {
    Console.print("participant: {report.describe_member(member)}")
  }

  for ticket in queue {
    Console.print("turn: {report.describe_ticket(ticket, queue)}")
  }

  0
}

fn run(request: Request) -> u8 {
  claim SharedFolder.open.calls.size <= 1
  claim before turns.transact(_, _, access, words, _) {
    match request {
      :read(_, command, _) => access is :reading and words == command
      :write(_, command, _) => access is :writing and words == command
      else => false
    }
  }

  claim before roster.join(_, joiner) {
    request is :join(_, _, options)
      and joiner.reads == options.reads
      and joiner.writes == options.writes
  }

  claim before upgrades.next_step(_, goal, _) {
    match request {
      :upgrade(_, options) => goal.format == options.to
      :join(_, _, options) => options.want == goal.format
      else => false
    }
  }

  claim before rollbacks.put_back(_, target, _) {
    request is :rollback(_, options)
      and target.format == options.to
      and target.discards_writes == options.discard_writes
      and target.save_to == options.save_to?.setting()
  }

  claim before history.lift_hold(_) { request is :resume(_, _) }

  claim before forgetting.give_up(_, kept) {
    request is :forget(_, options) and kept.format < options.before
  }

  // No wait for the roster's lock is longer than --wait allows.
  claim before io.Folder.lock(_, limit, _) {
    match request {
      :read(_, _, options) | :write(_, _, options) => if options.wait is some(wait) {
        limit <= max(wait, 0s) + 2s
      } else {
        true
      }
      :upgrade(_, options) => limit <= max(options.wait, 0s) + 2s
      :rollback(_, options) => limit <= max(options.wait, 0s) + 2s
      :resume(_, options) => limit <= max(options.wait, 0s) + 2s
      :forget(_, options) => limit <= max(options.wait, 0s) + 2s
      else => true
    }
  }

  match request {
    :init(folder, options) => init(folder.path(), options)
    :join(folder, command, options) => join(SharedFolder.open(folder.path()), command, options)
    :read(folder, command, options) =>
      transact(SharedFolder.open(folder.path()), :reading, command, options)
    :write(folder, command, options) =>
      transact(SharedFolder.open(folder.path()), :writing, command, options)
    :upgrade(folder, options) => upgrade(SharedFolder.open(folder.path()), Goal {
      format: options.to,
      steps: options.steps.path(),
      wait: options.wait,
    })
    :rollback(folder, options) => roll_back(SharedFolder.open(folder.path()), options)
    :resume(folder, options) => resume(SharedFolder.open(folder.path()), options)
    :forget(folder, options) => forget(SharedFolder.open(folder.path()), options)
    :status(folder) => status(SharedFolder.open(folder.path()))
  }
}

fn main() -> u8 {
  claim before run(request) {
    any cli.read<Request>(_, _, _, _, _) returned asked { asked == request }
  }

  request = cli.read<Request>("formatgate") catch e { return cli.report(e) }
  failure.unify(() => run(request)) catch problem { problem.report() }
}
