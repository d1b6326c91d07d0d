// Takes a folder back to a format that was kept, and lifts the hold that follows.
import io
import sockets { SignalQueue }
import system { Setting }
import ./failure { Failure }
import ./formats { Format }
import ./history { Kept }
import ./interruptions
import ./leftovers
import ./marks
import ./outcomes { Outcome, check_readers }
import ./patience { Patience }
import ./roster { Roster }
import ./saves { Save }
import ./shared_folder { SharedFolder }
import ./swaps { Sealed }
import ./turns { Turn }

// `wait` is as in --wait, and `save_to` as in --save-to.
pub data Target { format: Format, wait: Duration, discards_writes: Bool, save_to: Setting? }

// `from` is the format that this run took the folder back from, if it did.
pub data RolledBack { from: Format?, outcome: Outcome }

// It stops at the first of `signals` to come.
pub fn roll_back(folder: SharedFolder, target: Target, signals: SignalQueue) -> RolledBack {
  claim if succeeds {
    last SharedFolder.format(folder) returned now and result.outcome.format == now
  }

  claim if fails { SharedFolder.peek_format failed _ }

  var from: Format? = none
  outcome = outcomes.pursue(
    folder,
    target.wait,
    signals,
    is_goal: format => format == target.format,
    work: (edit patience) => retreat(folder, target, edit patience, edit from),
  )

  RolledBack { from, outcome }
}

fn retreat(folder: SharedFolder, target: Target, edit patience: Patience, edit from: Format?) {
  // Nothing is judged before the turn, so writes that were made during the wait count.
  claim before history.read(_, _) { turns.obtain returned _ }
  claim before put_back(turn, toward, _) {
    turn.folder == folder
      and turn.access is :writing
      and toward == target
      and any turns.obtain(_, _, _, _) returned obtained { obtained == turn }
  }

  turn = turns.obtain(folder, "rollback to format {target.format}", :writing, patience)
  from = put_back(turn, target, edit patience) catch e {
    leftovers.clear_or_warn(turn)
    fail e
  }

  if from is none { return leftovers.clear_or_warn(turn) }

  patience.begin_long_work()
  leftovers.clear_or_warn(turn, rolled_back_to: target.format)
}

// Returns the format that it replaced, or none if the folder was at the target already. It borrows
// the turn, so nobody writes between its checks, its save and the swap.
fn put_back(turn: Turn, target: Target, edit patience: Patience) -> Format? {
  // It's the format that was asked for, and everyone on the roster can read it.
  claim before Sealed.swap_in(sealed, locked) {
    locked.folder == turn.folder
      and sealed.format == target.format
      and recall returned sealed
      and last Roster.living(locked) returned living
      and every member in living { member.participant.reads.has(target.format) }
  }

  // The folder is never left without its data. That was still there after the last wait.
  claim before Sealed.swap_in(sealed, _) {
    after Roster.lock(_, _) returned _ {
      any io.Folder.stat(within, path) returned some(found) {
        within == turn.folder.root and path == sealed.name + "/data" and found.kind is :folder
      }
    }
  }

  // Unless the user has said to discard writes, each format that's undone was seen to have none, or
  // is the one that has been saved.
  claim before Sealed.swap_in(_, _) {
    target.discards_writes
      or (last Turn.format(turn) returned now
        and (Save.put_in_place returned _ or marks.is_written(turn.folder, now) returned false)
        and last history.read(turn.folder, now) returned past
        and history.has_unwritten(past.whole, target.format + 1, now))
  }

  // A save that's asked for is made in this turn, and has its name before the swap.
  claim before Sealed.swap_in(_, _) {
    if target.save_to is some(path) {
      last Turn.format(turn) returned now and any saves.make(held, format, to) returned save {
        held == turn and format == now and to == path and Save.put_in_place(save) returned _
      }
    } else {
      saves.make never called and Save.put_in_place never called
    }
  }

  claim before saves.make(_, _, path) { target.save_to == path }

  // A save is withdrawn just if the rollback doesn't happen.
  claim before Save.withdraw(_, held) { held == turn and not (Sealed.swap_in returned _) }
  claim if fails {
    after saves.make(_, _, _) returned save { Save.withdraw(save) called }
  }

  // The report says that it went back just if it did.
  claim Sealed.swap_in.calls.size <= 1
  claim (succeeds and result is not none) == Sealed.swap_in returned _

  current = turn.format()
  if current == target.format { return none }

  kept = judge(turn.folder, current, target, patience)
  match target.save_to {
    some(path) => save_and_swap_back(turn, current, kept, path, edit patience)
    none => swap_back(turn.folder, current, kept, patience)
  }

  current
}

// Returns the kept format to put back, or fails with the first reason that it can't be.
fn judge(folder: SharedFolder, current: Format, target: Target, patience: Patience) -> Kept {
  past = history.read(folder, current)
  kept =
    past.whole.first_where(entry => entry.format == target.format) else fail not_kept(target.format)

  check_readers(Roster.lock(folder, patience.for_roster()).living(), target.format)
  if not target.discards_writes
      and target.format < past.oldest_lossless(is_current_saved: target.save_to is not none) {
    fail Failure { kind: :refused, message: "written since format {target.format} was kept" }
  }

  kept
}

fn save_and_swap_back(
  turn: Turn,
  current: Format,
  kept: Kept,
  path: Setting,
  edit patience: Patience,
) {
  patience.begin_long_work()
  save = saves.make(turn, current, path)
  swap_back(turn.folder, current, kept, patience, save) catch e {
    save.withdraw(turn)
    fail e
  }
}

// Someone may have joined since the request was judged, or deleted the kept data, so both are
// checked again, and nobody can join between that and the swap.
fn swap_back(
  folder: SharedFolder,
  current: Format,
  kept: Kept,
  patience: Patience,
  save: read Save? = none,
) {
  sealed = recall(folder, kept, current)
  locked = Roster.lock(folder, patience.for_roster())
  if not history.is_whole(folder, kept) { fail not_kept(kept.format) }
  check_readers(locked.living(), kept.format)
  interruptions.check()

  // A save gets its name once nothing can refuse the rollback, but before the data is replaced.
  if save is some(made) { made.put_in_place() }
  sealed.swap_in(locked)
}

// Gets a kept format ready to be swapped back in. Its hold goes inside it, so that comes with it.
fn recall(folder: SharedFolder, kept: Kept, current: Format) -> Sealed {
  claim never uses files except [files.read, swaps.settle, history.put_hold, swaps.prepare]
  claim if succeeds {
    result.name == kept.name
      and result.format == kept.format
      and history.put_hold(folder, kept) returned _
      and marks.prepare(folder, current, kept.format, kept.is_written) returned _
      and any io.Folder.read_text(within, path) returned text {
        within == folder.root
          and path == kept.name + "/format"
          and shared_folder.format_in(text) == kept.format
      }
  }

  path = "{kept.name}/format"
  if formats.parse_format(folder.root.read_text(path).trim()) != kept.format {
    fail Failure { kind: :broken, message: "{folder.root.name_of(path)} doesn't say {kept.format}" }
  }

  swaps.settle(folder)
  history.put_hold(folder, kept)
  swaps.prepare(folder, kept.name, current, kept.format, kept.is_written)
}

fn not_kept(format: Format) -> Failure {
  Failure { kind: :not_found, message: "format {format} isn't kept" }
}

// Lifts any hold, and returns the folder's format.
pub fn resume(folder: SharedFolder, wait: Duration) -> Format {
  claim before history.lift_hold(_) {
    any turns.obtain(_, _, _, _) returned turn { turn.folder == folder and turn.access is :writing }
  }

  turn = turns.obtain(folder, "resume", :writing, Patience(wait))
  swaps.settle(folder)
  history.lift_hold(folder)
  turn.format()
}
