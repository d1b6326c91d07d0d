// The layout of a shared folder:
//
//   current/format   the number of the format that the data is in
//   current/data/    the participants' own files
//   participants/    a badge for each participant. A lock on this folder is the roster's lock
//   turns/           a badge for each process that has a turn, or is waiting for one, and the marks
//   draft-ID/        a step's copy, a forgotten format or an empty file, for one turn (scratch.stet)
//   kept-N-…-ID/     what current/ was when it left format N. It's a leftover unless N is older
import file_details
import io
import system
import ./failure { Failure }
import ./formats { Format }
import ./history
import ./scratch

pub type SharedFolder { pub readonly root: io.Folder, pub readonly full_path: Text }

const format_file = "current/format"

// The number in a format file that has this text.
pub spec fn format_in(text: [u8]) -> Int? { text.trim().parse_digits(10) }

// Sets the folder up, unless that's been done. Returns the format that it had, or none if it's new.
pub fn create(path: Path, format: Format) -> Format? {
  claim never uses files except [
    files.read,
    io.make_folders,
    io.Folder.make_folders,
    io.Folder.open_to_edit,
    SharedFolder.lock_roster,
    SharedFolder.set_first_format,
  ]
  claim before SharedFolder.set_first_format(set_up, held, _) {
    any SharedFolder.lock_roster(locked, _) returned lock { locked == set_up and lock == held }
  }

  io.make_folders(path)
  folder = SharedFolder.at(path)
  root = folder.root

  // Data that's lying at the top would be left out of every turn and every upgrade.
  names = root.list_names()
  if not names.is_empty() and not names.has("current") and not names.has("participants") {
    fail folder.not_empty()
  }

  for name in ["participants", "turns"] { root.make_folders(name) }
  folder.set_first_format(folder.lock_roster(forever), format)
}

spec fn SharedFolder.saw_empty(self, name: Str) -> Bool {
  any io.Folder.list_names(parent, path) returned found {
    parent == @root and path == name and found.size == 0
  }
}

// It borrows the roster's lock, so no other init or swap comes between its test and its save.
fn SharedFolder.set_first_format(self, _held: io.Lock, format: Format) -> Format? {
  // A format that's there is left alone, or the steps that led to it could be taken again.
  claim never uses files except [files.read, io.Folder.sync, io.Folder.make_folders, io.Folder.save]
  claim before io.Folder.save(_, _, _) { last io.Folder.exists(@root, format_file) returned false }

  // The gate clears these places out, so it doesn't take them over with anything in them.
  claim before io.Folder.save(_, _, _) {
    @saw_empty("participants")
      and @saw_empty("turns")
      and scratch.exists(self) returned false
      and history.exists(self) returned false
  }

  if @root.exists(format_file) {
    @root.sync("current")  // Whoever saved it may have died before doing so.
    return @format()
  }

  if not @root.list_names("participants").is_empty()
      or not @root.list_names("turns").is_empty()
      or scratch.exists(self)
      or history.exists(self) {
    fail @not_empty()
  }

  // The format comes last, since a folder that has one is taken to be ready.
  @root.make_folders("current/data")
  @root.save(format_file, "{format}\n")
  none
}

fn SharedFolder.at(path: Path) -> SharedFolder {
  SharedFolder { root: io.Folder.open_to_edit(path), full_path: io.real_path(path) }
}

pub fn SharedFolder.open(path: Path) -> SharedFolder {
  // No other module gets hold of a folder that `create` hasn't finished with.
  claim if succeeds { SharedFolder.format(result) returned _ }

  folder = SharedFolder.at(path)
  if not folder.root.exists("turns") { fail folder.not_set_up() }
  _ = folder.peek_format()  // It fails if there's none.
  folder
}

fn SharedFolder.not_empty(self) -> Failure {
  message = "{@root.name} isn't empty. To share data that's there, move it to current/data first"
  Failure { kind: :broken, message }
}

fn SharedFolder.not_set_up(self) -> Failure {
  Failure { kind: :broken, message: "{@root.name} isn't set up. Run formatgate init first" }
}

// Whether `opened` is the folder that has this name at the top of the shared one.
pub spec fn SharedFolder.has_opened(self, name: Str, opened: io.Folder) -> Bool {
  any io.Folder.subfolder(parent, path) returned found {
    parent == @root and path == name and found == opened
  }
}

pub fn SharedFolder.lock_roster(self, wait: Duration) -> io.Lock {
  claim never uses files except [files.read, io.Folder.lock]
  claim if succeeds {
    any io.Folder.lock(locked, _, is_shared) returned lock {
      lock == result and not is_shared and @has_opened("participants", locked)
    }
  }

  @root.subfolder("participants").lock(wait) catch io.Error { reason: :busy, .. } {
    fail failure.locked_roster()
  }
}

// The caller has a turn or the roster's lock, or current/ could be swapped out as it's read.
pub fn SharedFolder.format(self) -> Format {
  claim if succeeds {
    last io.Folder.read_text(@root, format_file) returned text and format_in(text) == result
  }

  text = @root.read_text(format_file) catch io.Error { reason: :missing, .. } { fail @not_set_up() }
  formats.parse_format(text.trim()) else fail Failure {
    kind: :broken,
    message: "{@root.name_of(format_file)} isn't a format number",
  }
}

// Returns a format that the folder had during this call. It needs no lock, so it's no ground for
// doing anything to the data.
pub fn SharedFolder.peek_format(self) -> Format {
  claim if succeeds {
    last SharedFolder.format(self) returned now and result == now
  }

  loop {
    earlier = @root.subfolder("current") catch io.Error { reason: :missing, .. } {
      fail @not_set_up()
    }

    return @format() catch e {
      // If that folder has been swapped out, a rollback or forget may have deleted it meanwhile.
      later = @root.subfolder("current")
      if file_details.metadata_of(later).is_same_file(file_details.metadata_of(earlier)) { fail e }
      continue
    }
  }
}

// Locks and the format go by the open folder, but commands find the data by its path.
pub fn SharedFolder.check_in_place(self) {
  there = file_details.metadata(system.any_path(@full_path), true)
  if there is some(found) and found.is_same_file(file_details.metadata_of(@root)) { return }
  fail Failure { kind: :broken, message: "{@root.name} was moved or replaced" }
}

fn is_part(name: Str) -> Bool {
  name is "current" | "participants" | "turns"
    or scratch.is_name(name)
    or history.parse_name(name) is not none
}

// Whether `full_path`, which has no links in it, is in a part of the layout or is named like one.
// It goes by what the folders on the way are, since this one may be mounted in two places.
pub fn SharedFolder.is_in_layout(self, full_path: Str) -> Bool {
  claim never uses files except [files.read]

  top = file_details.metadata_of(@root)
  var parent = ""
  for name in full_path.split('/') {
    if is_part(name)
        and file_details.metadata(system.any_path(parent), true) is some(found)
        and found.is_same_file(top) {
      return true
    }

    parent.add("{name}/")
  }

  false
}

// For a file whose name is all that matters. It takes no room on the disk, and isn't synced.
pub fn SharedFolder.make_empty_file(self, path: Str) {
  claim never uses files except [files.read, io.Folder.create_new]

  _ = @root.create_new(path, replacing: none)
}

pub fn SharedFolder.data_path(self) -> Text {
  claim result == @full_path + "/current/data"

  "{@full_path}/current/data"
}
