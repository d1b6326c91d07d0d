// Helpers for the scenes in which something happens at each moment of a command in turn.
import sim
import server/scenarios { HostProcess, start_command }
import ./helpers {
  folder_status, format_on_disk, has_leftovers, new_names, roll_back_to, saved_notes, shown,
  untouched,
}

// More file operations than a step or a rollback makes.
pub const last_operation = 300

// Runs the test once for each file operation that's made during `work`, with `event` just before
// that one. The processes pause for the event, for `pause` at most. Its result is none if the work
// was over by then, as it has to be by the `last` unless it `polls` for a lock.
pub fn at_each_operation<A: Owned, B: Owned>(
  pause: Duration,
  work: concurrent fn() -> A,
  event: concurrent fn(Int) -> B,
  last: Int = last_operation,
  polls: Bool = false,
) -> (A, B?) {
  operation = each(1..=last)
  results = sim.pause_at_file_operation(operation, pause, work, _ => event(operation))
  if operation == last and not polls { expect results.1 is none }  // So none was left out.
  results
}

// Until it has opened the folder, which never waits, a signal ends the gate as it would any
// program.
pub const opening_operations = 6

// Returns the operation that the signal came before, and the format at that moment.
pub fn terminate(process: HostProcess, operation: Int) -> (Int, Int) {
  process.signal(:term)
  (operation, format_on_disk())
}

// A rollback from 3 to 1, and how its report begins if it goes back.
pub table Retreat | option: Str      | went_back: Str {
  plain           | ""               | "rolled back from format 3 to 1\nat format 1\n"
  saving          | " --save-to out" | "rolled back from format 3 to 1\nsaved format 3 to out\nat format 1\n"
}

// Checks that it has gone back, with its hold and any save, or done none of that, and has left
// nothing else. Returns how its report has to begin.
pub fn Retreat.check_done_or_not(self) -> Text {
  expect not has_leftovers()
  if shown() != "1: n" {
    expect shown() == "3: n23" and new_names().is_empty() and folder_status() == untouched
    return "stayed at format 3\n"
  }

  expect folder_status() == "format 1, held by a rollback"
  match self {
    :plain => expect new_names().is_empty()
    :saving => expect new_names() == ["out"] and saved_notes() == "n23"
  }

  @went_back
}

// Runs a rollback once for each of its file operations, with `event` just before that. Returns none
// for the event if the rollback was over by then.
pub fn during_rollback<T: Owned>(
  retreat: Retreat,
  event: concurrent fn(HostProcess, Int) -> T,
) -> (HostProcess, T?) {
  undoer = start_command("{roll_back_to(1)} --wait 3s{retreat.option}")
  (_, happened) = at_each_operation(
    2s,
    () => { expect undoer.wait_for_exit(5s) is not none },
    operation => event(undoer, operation),
  )

  (undoer, happened)
}
