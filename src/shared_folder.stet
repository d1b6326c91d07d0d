// The layout of a shared folder:
//
//   current/format   the number of the format that the data is in
//   current/data/    the participants' own files
//   participants/    a badge for each participant. A lock on this folder is the roster's lock
//   turns/           a badge for each process that has a turn, or is waiting for one
//   draft-ID/        an upgrade's copy of current/
import io
import ./failure { Failure }
import ./formats { Format }

pub type SharedFolder { pub readonly root: io.Folder, pub readonly full_path: Text }

const layout: List<Text> = ["current/data", "participants", "turns"]
const format_file = "current/format"

// Sets the folder up, unless that's been done. Returns whether this call did it.
pub fn create(path: Path, format: Format) -> Bool {
  io.make_folders(path)
  root = io.Folder.open_to_edit(path)
  _lock = root.lock()

  // Data that's lying at the top would be left out of every turn and every upgrade.
  names = root.list_names()
  if not names.is_empty() and not names.has("current") {
    message = "{root.name} isn't empty. To share data that's there, move it to current/data first"
    fail Failure { kind: :broken, message }
  }

  for name in layout { root.make_folders(name) }

  // The format comes last, since a folder that has one is taken to be ready.
  root.save_new(format_file, "{format}\n") catch io.Error { reason: :exists, .. } {
    root.sync("current")  // Whoever saved it may have died before doing so.
    return false
  }

  true
}

pub fn SharedFolder.open(path: Path) -> SharedFolder {
  root = io.Folder.open_to_edit(path)
  if not root.exists(format_file) {
    fail Failure { kind: :broken, message: "{root.name} isn't set up. Run formatgate init first" }
  }

  SharedFolder { root, full_path: io.real_path(path) }
}

pub fn SharedFolder.format(self) -> Format {
  formats.parse_format(@root.read_text(format_file).trim()) else fail Failure {
    kind: :broken,
    message: "{@root.name_of(format_file)} isn't a format number",
  }
}

pub fn SharedFolder.data_path(self) -> Text { "{@full_path}/current/data" }
