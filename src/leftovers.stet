// Clears away what the gate has made and has no more use for: all that has a scratch name, and the
// formats that a rollback has undone. A copy that was sealed but never swapped in looks like one of
// those.
import io
import tasks
import ./formats { Format }
import ./history
import ./scratch
import ./stderr
import ./swaps
import ./trees
import ./turns { Turn }

fn is_left_over(name: Str, current: Format) -> Bool {
  scratch.is_name(name) or is_undone(name, current)
}

fn is_undone(name: Str, current: Format) -> Bool {
  history.parse_name(name) is some(entry) and entry.format >= current
}

// Only for the holder of a write turn, since otherwise they may be in use.
pub fn clear(turn: Turn) {
  claim never uses files except [files.read, swaps.settle, trees.remove]
  claim before trees.remove(_, name) {
    last Turn.format(turn) returned now
      and is_left_over(name, now)
      and swaps.settle(turn.folder) returned _
  }

  claim if succeeds { trees.remove never failed }

  // A command that has been interrupted still does this, however long it takes.
  tasks.uncanceled(forever, () => {
    folder = turn.folder
    format = turn.format()
    swaps.settle(folder)

    // The scratch names go last, since they're the sign that there's something to clear away.
    left = folder.root.list_names().filter(name => is_left_over(name, format))
    var first_problem: io.Error? = none
    for name in left.sorted_by(name => scratch.is_name(name)) {
      trees.remove(folder.root, name) catch cause { first_problem = first_problem else cause }
    }

    if first_problem is some(cause) { fail cause }
  })
}

// Only warns of what's left, for when the report has something else to say. But deleting what it
// has undone is part of a rollback's job, so after one this fails if any of that is left.
pub fn clear_or_warn(turn: Turn, rolled_back_to: Format? = none) {
  clear(turn) catch cause {
    if rolled_back_to is some(format)
        and turn.folder.root.list_names().any(name => is_undone(name, format)) {
      fail cause
    }

    stderr.print_line("a draft is left: {cause}")
  }
}
