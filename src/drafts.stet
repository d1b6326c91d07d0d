// A draft is a copy of current/, on which one upgrade step runs. Until it's swapped in, the step
// has had no effect. Sealing gives it the name under which the old data is to be kept, so the same
// swap keeps that.
import io
import ./badges { Badge }
import ./failure { Failure }
import ./formats { Format }
import ./history
import ./marks
import ./scratch
import ./shared_folder { SharedFolder }
import ./swaps { Sealed }
import ./trees

pub type Draft { name: Text }

// The turn's `ticket` serves as a file that's new on this disk.
pub fn begin(folder: SharedFolder, ticket: Badge) -> Draft {
  claim never uses files except [files.read, io.Folder.make_folders, trees.copy_into]
  claim if succeeds {
    scratch.is_name(result.name) and any trees.copy_into(source, target, _, folders) returned _ {
      folder.has_opened("current", source)
        and folder.has_opened(result.name, target)
        and folders.from == ""
        and folders.to == ""
    }
  }

  name = scratch.new_name()
  folder.root.make_folders(name, mode: 0o700)
  trees.copy_into(folder.root.subfolder("current"), folder.root.subfolder(name), ticket.file)
  Draft { name }
}

pub fn Draft.data_path(self, folder: SharedFolder) -> Text {
  claim result == folder.full_path + "/" + @name + "/data"

  "{folder.full_path}/{@name}/data"
}

fn no_data() -> Failure {
  Failure { kind: :cut_short, message: "the step left no data folder" }
}

// Fails unless a later upgrade could copy what the step `program` has left in the draft.
pub fn Draft.check_result(self, folder: SharedFolder, program: Str, ticket: Badge) {
  claim never uses files except [files.read, trees.check_copyable]
  claim if succeeds {
    any trees.check_copyable(top, _) returned _ { folder.has_opened(@name, top) }
  }

  top = folder.root.subfolder(@name) catch io.Error { reason: :missing, .. } { fail no_data() }
  trees.check_copyable(top, new_file: ticket.file) catch trees.Refusal(refusal) {
    entry = refusal.name.trim_prefix("{top.name}/")
    message = "the step {program} left {entry}, which no upgrade could copy: {refusal.why}"
    fail Failure { kind: :cut_short, message }
  }
}

pub fn Draft.seal(self, folder: SharedFolder, format: Format) -> Sealed {
  require format > 0
  claim never uses files except [
    files.read,
    io.Folder.save,
    io.Folder.sync_tree,
    io.Folder.rename_new,
    swaps.prepare,
  ]
  claim before io.Folder.save(within, path, text) {
    within == folder.root and path == @name + "/format" and shared_folder.format_in(text) == format
  }

  claim before io.Folder.sync_tree(_, _) { io.Folder.save returned _ }
  claim if succeeds {
    result.format == format
      and io.Folder.sync_tree(folder.root, @name) returned _
      and io.Folder.rename_new(folder.root, @name, result.name) returned _
  }

  // The swap will keep the old data, synced, under its format and with its writes on record.
  claim if succeeds {
    io.Folder.sync_tree(folder.root, "current") returned _
      and marks.prepare(folder, format - 1, format, false) returned _
      and last marks.is_written(folder, format - 1) returned is_written
      and last history.new_name(format - 1, is_written) returned name
      and result.name == name
  }

  if folder.root.stat("{@name}/data")?.kind != :folder { fail no_data() }

  folder.root.save("{@name}/format", "{format}\n")
  folder.root.sync_tree(@name)

  // It's going to be kept, and its writers needn't have synced it.
  folder.root.sync_tree("current")

  current = format - 1
  sealed = swaps.prepare(folder, @name, current, format, is_next_written: false)
  sealed.rename(folder, history.new_name(current, marks.is_written(folder, current)))
}
