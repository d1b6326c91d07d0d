// Waiting for a turn at the data, and running a participant's transaction in one.
import exec
import ./badges { Badge }
import ./commands { Words }
import ./failure { Failure }
import ./formats { Format }
import ./marks
import ./participant { Access, Name, Participant }
import ./patience { Patience }
import ./report
import ./roster { Roster }
import ./shared_folder { SharedFolder }
import ./tickets { Ticket }

// Only `obtain` makes one. It can't be copied, and lasts as long as its badge, so a call that
// borrows a Turn or its badge runs entirely within that turn.
pub type Turn {
  pub readonly folder: read SharedFolder,
  pub readonly access: Access,
  pub readonly badge: Badge,
}

spec fn saw_released(folder: SharedFolder, id: Str) -> Bool {
  any badges.wait_for_release(rack, awaited, _) returned true {
    awaited == id and folder.has_opened("turns", rack)
  }
}

// Whether the queue, when it was last read, had no earlier ticket but readers ahead of a reader.
spec fn saw_way_clear(ticket: Ticket) -> Bool {
  last Roster.queue returned queue and every other in queue {
    other.number >= ticket.number or (other.access is :reading and ticket.access is :reading)
  }
}

// The badges of the turns that this process was started in, on any folder.
fn enclosing_turns() -> List<Text> {
  ids = Env.get("FORMATGATE_TURN") else return []
  Str(ids).words().map(id => copy id)
}

fn is_inside_turn(folder: SharedFolder, patience: Patience) -> Bool {
  ids = enclosing_turns()
  if ids.is_empty() { return false }
  locked = Roster.lock(folder, patience.for_roster())
  ids.any(id => locked.is_queued(id))
}

// Fails as `busy`, and names those who are in the way, if they take too long.
pub fn obtain(folder: SharedFolder, name: Name, access: Access, patience: Patience) -> Turn {
  claim before Roster.lock(locked, _) { locked == folder }

  // A look at the queue from before the ticket was taken would miss those who came in between.
  claim before Roster.queue(_) { Roster.enqueue returned _ }
  claim if succeeds {
    result.folder == folder
      and result.access == access
      and any Roster.enqueue(_, _, _) returned place {
        place.badge == result.badge
          and place.ticket.access == access
          and (saw_way_clear(place.ticket)
            or every id in place.waits_for { saw_released(folder, id) })
      }
  }

  if is_inside_turn(folder, patience) {
    fail Failure { kind: :refused, message: "a turn inside a turn could wait for itself forever" }
  }

  place = Roster.lock(folder, patience.for_roster()).enqueue(name, access)
  for at, id in place.waits_for {
    invariant every earlier in place.waits_for[..at] { saw_released(folder, earlier) }

    if not badges.wait_for_release(folder.root.subfolder("turns"), id, patience.for_turn()) {
      queue = Roster.lock(folder, patience.for_roster()).queue()
      if place.ticket.has_turn(queue) { break }  // They've all gone in the last instant.
      ahead = report.describe_wait(place.ticket, queue)
      fail Failure { kind: :busy, message: "no turn after {patience.wait}: {ahead}" }
    }
  }

  folder.check_in_place()
  Turn { folder, access, badge: place.badge }
}

pub fn Turn.format(self) -> Format {
  claim if succeeds {
    last SharedFolder.format(@folder) returned now and result == now
  }

  @folder.format()
}

pub spec fn points_to(variables: [exec.EnvVar], data: Str, format: Int) -> Bool {
  (any variable in variables {
    variable.name == "FORMATGATE_DATA" and variable.value == data
  })
    and any variable in variables {
      variable.name == "FORMATGATE_FORMAT" and variable.value == signed_decimal(format)
    }
}

// What a command needs to know in this turn, when `data` is the folder that it's to work on.
pub fn Turn.variables(self, data: Str, format: Format) -> List<exec.EnvVar> {
  claim points_to(result, data, format)

  var ids = enclosing_turns()
  ids.push(@badge.id)
  [
    exec.any_env("FORMATGATE_TURN", ids.join(" ")),
    exec.any_env("FORMATGATE_DATA", data),
    exec.any_env("FORMATGATE_FORMAT", "{format}"),
  ]
}

// Runs a command in a turn, and returns its exit code.
pub fn transact(
  folder: SharedFolder,
  who: Participant,
  access: Access,
  command: Words,
  patience: Patience,
) -> u8 {
  // The command runs in the turn that was asked for, and it's in that same turn that the format is
  // read, since an upgrade or a rollback may come first in the queue.
  claim before commands.run_transaction(words, badge, _) {
    words == command and any obtain(_, _, _, _) returned turn {
      turn.badge == badge
        and turn.folder == folder
        and turn.access == access
        and last Turn.format(turn) returned now
        and who.reads.has(now)
        and (access is :reading or who.writes.has(now))
    }
  }

  claim before commands.run_transaction(_, _, variables) {
    last Turn.format returned now and points_to(variables, folder.data_path(), now)
  }

  // Whoever may have the turn has the command run, unless the disk fails first.
  claim commands.run_transaction called
    or marks.record_write failed _
    or every Turn.format(_) returned now {
      not who.reads.has(now) or (access is :writing and not who.writes.has(now))
    }

  // A write turn is on record before its command starts, and no other turn is.
  claim before commands.run_transaction(_, _, _) {
    access is :reading
      or (last Turn.format returned now and marks.record_write(folder, now) returned _)
  }

  claim before marks.record_write(_, _) {
    access is :writing
      and obtain returned _
      and last Turn.format returned now
      and who.may(:writing, now)
  }

  turn = obtain(folder, who.name, access, patience)
  format = turn.format()
  if not who.may(access, format) {
    message =
      "{who.name} reads {who.reads} and writes {who.writes}, and the folder is at format {format}"
    fail Failure { kind: :refused, message }
  }

  if access is :writing { marks.record_write(folder, format) }
  commands.run_transaction(command, turn.badge, turn.variables(folder.data_path(), format))
}
