// Deletes kept formats, to free the disk.
import io
import ./formats { Format }
import ./history { Kept }
import ./leftovers
import ./patience { Patience }
import ./scratch
import ./shared_folder { SharedFolder }
import ./swaps
import ./trees
import ./turns

// Deletes the kept formats below `limit`. It calls `tell` for each, with what couldn't be deleted
// if anything couldn't.
pub fn forget(folder: SharedFolder, limit: Format, wait: Duration, tell: fn(Format, io.Error?)) {
  claim before give_up(_, kept) {
    kept.format < limit and any turns.obtain(_, _, _, _) returned turn {
      turn.folder == folder and turn.access is :writing
    }
  } except [tell]

  turn = turns.obtain(folder, "forget", :writing, Patience(wait))
  var is_all_deleted = true
  for kept in history.list_whole_or_damaged(folder, turn.format()) {
    if kept.format >= limit { break }
    forgotten = give_up(folder, kept)
    var problem: io.Error? = none
    forgotten.delete(folder) catch cause { problem = cause }
    if problem is not none { is_all_deleted = false }
    tell(kept.format, problem)
  }

  // An earlier run may have died or failed halfway.
  if is_all_deleted { leftovers.clear(turn) }
}

// A format that's no longer kept, but is still on the disk.
type Forgotten { name: Text }

// Gives a kept format a scratch name for good, so that it's never listed once a part has gone.
fn give_up(folder: SharedFolder, kept: Kept) -> Forgotten {
  claim never uses files except [files.read, swaps.settle, io.Folder.rename_new]
  claim if succeeds {
    scratch.is_name(result.name)
      and io.Folder.rename_new(folder.root, kept.name, result.name, durable: true) returned _
  }

  swaps.settle(folder)
  name = scratch.new_name()
  folder.root.rename_new(kept.name, name)
  Forgotten { name }
}

fn Forgotten.delete(self, folder: SharedFolder) {
  claim never uses files except [trees.remove]
  claim before trees.remove(_, name) { name == @name }

  trees.remove(folder.root, @name)
}
