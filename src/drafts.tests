import system { FakeDisk }
import unix { FileControl, FileInfo, Process }
import ./leftovers
import ./patience { Patience }
import ./roster { Roster }
import ./turns

with Fs, Disk, FileInfo, FileControl = FakeDisk.new()

fn folder_with_notes() -> SharedFolder {
  _ = shared_folder.create("shared", 1)
  io.save("shared/current/data/notes", "old")
  SharedFolder.open("shared")
}

fn publish_new_notes(folder: SharedFolder) {
  Process.pid.answer_next(1)
  turn = turns.obtain(folder, "test", :writing, Patience(forever))
  draft = begin(folder, turn.badge)
  folder.root.save("{draft.name}/data/notes", "new", durable: false)
  draft.seal(folder, 2).swap_in(Roster.lock(folder, forever))
  leftovers.clear(turn)
}

// The format and the notes, and then the same for each kept format.
fn state() -> Text {
  folder = SharedFolder.open("shared")
  var text = "{folder.format()} {io.read_text("shared/current/data/notes")}"
  for entry in history.read(folder, folder.format()).whole {
    text.add(", {entry.format} {folder.root.read_text("{entry.name}/data/notes")}")
  }

  text
}

test "the format, the data and what's kept change together, wherever the power fails" {
  folder = folder_with_notes()
  changes = each(0..=60)
  Disk.power_loss_after = changes
  finished = {
    publish_new_notes(folder)
    true
  } catch _ {
    false
  }

  if changes == 60 { expect finished }  // So no change was left out.

  Disk.restart(each(0..4))
  expect state() == "2 new, 1 old" or (state() == "1 old" and not finished)
}

test "what's kept survives a power cut, though its writer didn't sync it" {
  folder = folder_with_notes()
  io.save("shared/current/data/notes", "late", durable: false)
  publish_new_notes(folder)
  Disk.restart(each(0..4))
  expect state() == "2 new, 1 late"
}

test "a disk that can't swap is left as it was" {
  folder = folder_with_notes()
  Fs.supports_swaps = false
  expect publish_new_notes(folder) fails Failure { kind: :broken, .. }
  expect state() == "1 old"
}

test "a draft without its data can't be sealed" {
  folder = folder_with_notes()
  draft = begin(folder, badges.issue(folder.root.subfolder("turns"), ""))
  folder.root.remove_tree("{draft.name}/data")
  expect draft.seal(folder, 2) fails Failure { kind: :cut_short, .. }
}
