// A draft is a copy of current/, on which one upgrade step runs. The format's number is inside it,
// so one swap of two names changes the data and its format together. Until then the step has had no
// effect. The copy is first given the name under which the old data is to be kept, so the same swap
// keeps that.
import io
import ./badges { Badge }
import ./failure { Failure }
import ./formats { Format }
import ./history { Kept }
import ./marks
import ./roster { Roster }
import ./scratch
import ./shared_folder { SharedFolder }
import ./trees

pub type Draft { name: Text }

// A folder that's on the disk in full, and says that it has this format.
pub type Sealed { pub readonly name: Text, pub readonly format: Format }

pub fn begin(folder: SharedFolder) -> Draft {
  claim never uses files except [files.read, io.Folder.make_folders, trees.copy_into]
  claim if succeeds {
    scratch.is_name(result.name) and any trees.copy_into(source, target) returned _ {
      folder.has_opened("current", source) and folder.has_opened(result.name, target)
    }
  }

  name = scratch.new_name()
  folder.root.make_folders(name, mode: 0o700)
  trees.copy_into(folder.root.subfolder("current"), folder.root.subfolder(name))
  Draft { name }
}

pub fn Draft.data_path(self, folder: SharedFolder) -> Text {
  claim result == folder.full_path + "/" + @name + "/data"

  "{folder.full_path}/{@name}/data"
}

fn no_data() -> Failure {
  Failure { kind: :cut_short, message: "the step left no data folder" }
}

// Fails unless a later upgrade could copy what the step `program` has left in the draft.
// The turn's `ticket` serves as a file that's new on this disk.
pub fn Draft.check_result(self, folder: SharedFolder, program: Str, ticket: Badge) {
  claim never uses files except [files.read, trees.check_copyable]
  claim if succeeds {
    any trees.check_copyable(top, _) returned _ { folder.has_opened(@name, top) }
  }

  top = folder.root.subfolder(@name) catch io.Error { reason: :missing, .. } { fail no_data() }
  trees.check_copyable(top, new_file: ticket.file) catch trees.Refusal(refusal) {
    entry = refusal.name.trim_prefix("{top.name}/")
    message = "the step {program} left {entry}, which no upgrade could copy: {refusal.why}"
    fail Failure { kind: :cut_short, message }
  }
}

pub fn Draft.seal(self, folder: SharedFolder, format: Format) -> Sealed {
  require format > 0
  claim never uses files except [
    files.read,
    io.Folder.save,
    io.Folder.sync_tree,
    io.Folder.rename_new,
    prepare_swap,
  ]
  claim before io.Folder.save(within, path, text) {
    within == folder.root and path == @name + "/format" and shared_folder.format_in(text) == format
  }

  claim before io.Folder.sync_tree(_, _) { io.Folder.save returned _ }
  claim if succeeds {
    result.format == format
      and io.Folder.sync_tree(folder.root, @name) returned _
      and io.Folder.rename_new(folder.root, @name, result.name) returned _
  }

  // The swap will keep the old data, synced, under its format and with its writes on record.
  claim if succeeds {
    io.Folder.sync_tree(folder.root, "current") returned _
      and marks.prepare(folder, format - 1, format, false) returned _
      and last marks.is_written(folder, format - 1) returned is_written
      and last history.new_name(format - 1, is_written) returned name
      and result.name == name
  }

  if folder.root.stat("{@name}/data")?.kind != :folder { fail no_data() }

  folder.root.save("{@name}/format", "{format}\n")
  folder.root.sync_tree(@name)

  // It's going to be kept, and its writers needn't have synced it.
  folder.root.sync_tree("current")

  current = format - 1
  prepare_swap(folder, current, format, is_next_written: false)
  name = history.new_name(current, marks.is_written(folder, current))
  folder.root.rename_new(@name, name)
  Sealed { name, format }
}

// Gets a kept format ready to be swapped back in. Its hold goes inside it, so that comes with it.
pub fn recall(folder: SharedFolder, kept: Kept, current: Format) -> Sealed {
  claim never uses files except [files.read, settle, history.put_hold, prepare_swap]
  claim if succeeds {
    result.name == kept.name
      and result.format == kept.format
      and history.put_hold(folder, kept) returned _
      and marks.prepare(folder, current, kept.format, kept.is_written) returned _
      and any io.Folder.read_text(within, path) returned text {
        within == folder.root
          and path == kept.name + "/format"
          and shared_folder.format_in(text) == kept.format
      }
  }

  path = "{kept.name}/format"
  if formats.parse_format(folder.root.read_text(path).trim()) != kept.format {
    fail Failure { kind: :broken, message: "{folder.root.name_of(path)} doesn't say {kept.format}" }
  }

  settle(folder)
  history.put_hold(folder, kept)
  prepare_swap(folder, current, kept.format, kept.is_written)
  Sealed { name: kept.name, format: kept.format }
}

fn prepare_swap(folder: SharedFolder, current: Format, next: Format, is_next_written: Bool) {
  marks.prepare(folder, current, next, is_next_written)

  // A name like a draft's tells whoever comes next to `settle`, if this process dies first.
  folder.make_empty_file(scratch.new_name())
}

// The caller has to `settle` before it relies on this.
pub fn Sealed.swap_in(self, locked: Roster) {
  claim never uses files except [io.Folder.swap]
  claim io.Folder.swap.calls.size <= 1
  claim succeeds == io.Folder.swap(locked.folder.root, @name, "current") returned true

  folder = locked.folder
  if not folder.root.swap(@name, "current", durable: false) {
    fail Failure {
      kind: :broken,
      message: "{folder.root.name} is on a disk that can't swap two folders",
    }
  }
}

// Makes the last swap durable. If its upgrade died first, a power cut could undo it, along with all
// that has been written since. A draft is only removed after this, so with none there's no need.
pub fn settle(folder: SharedFolder) {
  claim never uses files except [files.read, io.Folder.sync]
  claim if succeeds {
    io.Folder.sync(folder.root, "") returned _
      or last io.Folder.list_names(folder.root, "") returned found
        and every name in found { not scratch.is_name(name) }
  }

  if scratch.exists(folder) { folder.root.sync() }
}
