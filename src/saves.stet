// A save is a copy of the data that a rollback is about to replace, in a new folder that the user
// has named. It's made under another name beside that, so the user's name never leads to a part.
import file_details
import io
import system { Setting }
import tasks
import ./badges
import ./failure { Failure }
import ./formats { Format }
import ./stderr
import ./trees
import ./turns { Turn }

// A copy of the data in `format` that's on the disk in full, as `interim_name` in `parent`. It's
// going to be `name` there, which the user typed as `path`.
pub type Save {
  path: Setting,
  format: Format,
  parent: io.Folder,
  name: Text,
  interim_name: Text,
  contents: io.Folder,
}

// Runs `work`, and begins the message of any failure with `topic`.
fn explain<T: Owned>(topic: Str, work: fn() -> T fails Failure | io.Error) -> T {
  failure.unify(work) catch problem {
    fail Failure { kind: :broken, message: "{topic}: {problem.message}" }
  }
}

fn cannot_save(path: Str) -> Text { "can't save to {path}" }

fn taken() -> Failure { Failure { kind: :broken, message: "it exists already" } }

// It borrows the turn, so nobody writes while it copies. The caller has to `withdraw` the result
// unless the rollback happens.
pub fn make(turn: Turn, format: Format, path: Setting) -> Save {
  claim never uses files except [files.read, io.Folder.open_to_edit, copy_data, trees.remove]
  claim if succeeds {
    result.format == format and copy_data(turn, result.parent, result.interim_name) returned _
  }

  // It removes only a copy of its own that has failed.
  claim before trees.remove(within, name) { copy_data(turn, within, name) failed _ }
  claim before copy_data(_, _, name) {
    any badges.new_id() returned id { name == "unfinished-save-" + id }
  }

  explain(cannot_save(path), () => {
    above: Path = "{path.parent_folder()}"
    parent = io.Folder.open_to_edit(above)
    whole: Path = "{path}"
    name = system.decode_file_name((whole.name() else fail taken()).bytes)
    if parent.exists(name) { fail taken() }

    // There it could be deleted, be copied into itself, or change the data that's put back.
    if turn.folder.is_in_layout("{io.real_path(above)}/{name}") {
      fail Failure { kind: :broken, message: "it's among the gate's own files" }
    }

    interim_name = "unfinished-save-{badges.new_id()}"
    contents = copy_data(turn, parent, interim_name) catch e {
      clean_up(path, () => trees.remove(parent, interim_name))
      fail e
    }

    Save { path, format, parent, name, interim_name, contents }
  })
}

fn copy_data(turn: Turn, parent: io.Folder, interim_name: Str) -> io.Folder {
  claim never uses files except [
    files.read,
    io.Folder.make_folders,
    trees.copy_into,
    io.Folder.sync_tree,
  ]
  claim if succeeds { io.Folder.sync_tree(parent, interim_name) returned _ }
  claim before io.Folder.sync_tree(_, _) {
    any trees.copy_into(source, target, _, folders) returned _ {
      turn.folder.has_opened("current", source)
        and folders.from == "data"
        and target == parent
        and folders.to == interim_name
    }
  }

  parent.make_folders(interim_name, mode: 0o700, durable: false)
  folders = trees.Paths { from: "data", to: interim_name }
  trees.copy_into(turn.folder.root.subfolder("current"), parent, turn.badge.file, folders)
  parent.sync_tree(interim_name)
  parent.subfolder(interim_name)
}

// Gives it the user's name for good, unless someone has taken that meanwhile.
pub fn Save.put_in_place(self) {
  claim never uses files except [io.Folder.rename_new]
  claim if succeeds {
    io.Folder.rename_new(@parent, @interim_name, @name, durable: true) returned _
  }

  explain(cannot_save(@path), () => {
    @parent.rename_new(@interim_name, @name) catch io.Error { reason: :exists, .. } { fail taken() }
  })
}

// A rename that fails may still have happened, so this asks the disk.
fn Save.is_in_place(self) -> Bool {
  file_details.metadata_in(@parent, @name) is some(found)
    and found.is_same_file(file_details.metadata_of(@contents))
}

// Removes it after the rollback has failed.
pub fn Save.withdraw(self, turn: Turn) {
  claim never uses files except [files.read, io.Folder.rename_new, trees.remove]
  claim before trees.remove(within, name) { within == @parent and name == @interim_name }

  // What has the user's name is touched only if it's this copy, and the original is still there.
  claim before io.Folder.rename_new(_, _, _) {
    last Save.is_in_place(self) returned true
      and last Turn.format(turn) returned now
      and now == @format
  }

  clean_up(@path, () => {
    if @is_in_place() {
      // A swap that fails may still have happened too, and then this is the only copy.
      if turn.format() != @format { return }
      @parent.rename_new(@name, @interim_name)
    }

    trees.remove(@parent, @interim_name)
  })
}

// Runs `work` even after a signal. The report has something else to say, so a failure is logged.
fn clean_up(path: Str, work: fn() fails Failure | io.Error) {
  explain("the copy for {path} is left", () => tasks.uncanceled(forever, work)) catch problem {
    stderr.print(problem.message)
  }
}
