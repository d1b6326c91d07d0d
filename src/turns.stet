// Waiting for a turn at the data, and running a participant's transaction in one.
import exec
import ./badges { Badge }
import ./commands { Words }
import ./drafts
import ./failure { Failure }
import ./formats { Format }
import ./participant { Access, Name, Participant }
import ./report
import ./roster { Roster }
import ./shared_folder { SharedFolder }

// Only `obtain` makes one. It lasts as long as its badge.
pub type Turn { pub readonly badge: Badge }

// Fails as `busy`, and names those who are in the way, if they take longer than `wait`.
pub fn obtain(folder: SharedFolder, name: Name, access: Access, wait: Duration) -> Turn {
  if Env.get("FORMATGATE_TURN") is some(id) and Roster.lock(folder).is_queued(id) {
    fail Failure { kind: :refused, message: "a turn inside a turn could wait for itself forever" }
  }

  began = Clock.monotonic()
  place = Roster.lock(folder).enqueue(name, access)
  for id in place.waits_for {
    left = max(wait - (Clock.monotonic() - began), 0s)
    if not badges.wait_for_release(folder.root.subfolder("turns"), id, left) {
      queue = Roster.lock(folder).queue()
      if place.ticket.has_turn(queue) { break }  // They've all gone in the last instant.
      ahead = report.describe_wait(place.ticket, queue)
      fail Failure { kind: :busy, message: "no turn after {wait}: {ahead}" }
    }
  }

  Turn { badge: place.badge }
}

// What a command needs to know in this turn, when `data` is the folder that it's to work on.
pub fn Turn.variables(self, data: Str, format: Format) -> List<exec.EnvVar> {
  [
    exec.any_env("FORMATGATE_TURN", @badge.id),
    exec.any_env("FORMATGATE_DATA", data),
    exec.any_env("FORMATGATE_FORMAT", "{format}"),
  ]
}

// Runs a command in a turn, and returns its exit code.
pub fn transact(
  folder: SharedFolder,
  who: Participant,
  access: Access,
  command: Words,
  wait: Duration,
) -> u8 {
  // The format is read during the turn, since an upgrade may come first in the queue.
  claim before SharedFolder.format(_) { obtain(access: access) returned _ }
  claim before commands.run_transaction(_, _, _) {
    last SharedFolder.format returned now
      and who.reads.has(now)
      and (access is :reading or who.writes.has(now))
  }

  turn = obtain(folder, who.name, access, wait)
  format = folder.format()
  if not who.may(access, format) {
    message =
      "{who.name} reads {who.reads} and writes {who.writes}, and the folder is at format {format}"
    fail Failure { kind: :refused, message }
  }

  if access is :writing { drafts.settle(folder) }
  commands.run_transaction(
    command,
    turn.badge.file.handle,
    turn.variables(folder.data_path(), format),
  )
}
