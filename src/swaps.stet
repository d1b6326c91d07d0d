// Changes the folder's format, for a step or a rollback, by swapping another folder with current/.
// The format's number is inside each, so the data and its format change together.
import io
import ./failure { Failure }
import ./formats { Format }
import ./marks
import ./roster { Roster }
import ./scratch
import ./shared_folder { SharedFolder }

// A folder that's on the disk in full, says that it has this format, and is ready to be swapped in.
pub type Sealed { pub readonly name: Text, pub readonly format: Format }

// Gets ready to swap in the folder `name`. The caller has seen to it that this is on the disk in
// full, and says that its format is `next`.
pub fn prepare(
  folder: SharedFolder,
  name: Str,
  current: Format,
  next: Format,
  is_next_written: Bool,
) -> Sealed {
  marks.prepare(folder, current, next, is_next_written)

  // A scratch name tells whoever comes next to `settle`, if this process dies first.
  folder.make_empty_file(scratch.new_name())
  Sealed { name, format: next }
}

// The swap leaves the data that it replaces under this name.
pub fn Sealed.rename(self, folder: SharedFolder, name: Str) -> Sealed {
  folder.root.rename_new(@name, name)
  Sealed { name, format: @format }
}

// The caller has to `settle` before it relies on this.
pub fn Sealed.swap_in(self, locked: Roster) {
  claim never uses files except [io.Folder.swap]
  claim io.Folder.swap.calls.size <= 1
  claim succeeds == io.Folder.swap(locked.folder.root, @name, "current") returned true

  folder = locked.folder
  if not folder.root.swap(@name, "current", durable: false) {
    fail Failure {
      kind: :broken,
      message: "{folder.root.name} is on a disk that can't swap two folders",
    }
  }
}

// Makes the last swap durable. If its maker died first, a power cut could undo it, along with all
// that has been written since. A scratch name goes only after this, so with none there's no need.
pub fn settle(folder: SharedFolder) {
  claim never uses files except [files.read, io.Folder.sync]
  claim if succeeds {
    io.Folder.sync(folder.root, "") returned _
      or last io.Folder.list_names(folder.root, "") returned found
        and every name in found { not scratch.is_name(name) }
  }

  if scratch.exists(folder) { folder.root.sync() }
}
