// The formats that a folder can go back to. Each is a folder that was once current/, and now has a
// name that gives its format, and says whether it had a write turn while it was current.
//
// Such a folder is kept only while that format is below the current one. So the swap that changes
// the format also settles what's kept, and there's no list that a crash could leave out of step.
import io
import ./badges
import ./formats { Format }
import ./marks
import ./shared_folder { SharedFolder }

pub data Kept { name: Text, format: Format, is_written: Bool }

pub fn new_name(format: Format, is_written: Bool) -> Text {
  "kept-{format}-{if is_written { "written" } else { "unwritten" }}-{badges.new_id()}"
}

// Returns none unless `new_name` could have made this. Any other name is someone else's.
pub fn parse_name(name: Str) -> Kept? {
  (number, rest) = (try name.strip_prefix("kept-")).cut('-')
  (state, id) = (try rest).cut('-')
  if state is not "written" | "unwritten" or not badges.is_id(try id) { return none }
  Kept { name, format: try formats.parse_format(number), is_written: state == "written" }
}

// Whether anything has a name like a kept format's.
pub fn exists(folder: SharedFolder) -> Bool {
  folder.root.list_names().any(name => parse_name(name) is not none)
}

// `whole` has the kept formats that aren't damaged, with the oldest first.
pub data History { current: Format, is_current_written: Bool, is_held: Bool, whole: List<Kept> }

// The rule for lost writes. Returns the oldest format that a rollback can go back to without losing
// a write turn, which may be just the current one.
pub fn History.oldest_lossless(self, is_current_saved: Bool) -> Format {
  claim result == @current or is_current_saved or not @is_current_written
  claim has_unwritten(@whole, result + 1, @current)

  if @is_current_written and not is_current_saved { return @current }

  // A save covers none of the formats between, so they all have to be unwritten. One that's missing
  // may have been written, and so may the other copy of one that's there twice.
  var oldest = @current
  for at, entry in reverse @whole {
    if entry.format != oldest - 1 or @whole.get(at - 1)?.format == entry.format { break }
    if entry.is_written { return entry.format }
    oldest = entry.format
  }

  oldest
}

// Whether each format from `start` up to but not including `end` is kept, and was never written.
pub spec fn has_unwritten(kept: [Kept], start: Int, end: Int) -> Bool {
  every format in start..end {
    any entry in kept { entry.format == format and not entry.is_written }
  }
}

// All that has the name of a format below `current`, whatever is left of it, with the oldest first.
pub fn list_whole_or_damaged(folder: SharedFolder, current: Format) -> List<Kept> {
  folder.root.list_names()
    .filter_map(name => parse_name(name))
    .filter(entry => entry.format < current)
    .sorted_by(entry => entry.format)
}

// One that has lost its data folder or its number is damaged, and counts as removed by hand.
pub fn is_whole(folder: SharedFolder, kept: Kept) -> Bool {
  folder.root.stat(kept.name)?.kind == :folder
    and folder.root.stat("{kept.name}/data")?.kind == :folder
    and folder.root.stat("{kept.name}/format")?.kind == :file
}

// The caller has read `format` in a turn or under the roster's lock, and still has that.
pub fn read(folder: SharedFolder, format: Format) -> History {
  claim if succeeds {
    result.current == format
      and marks.is_written(folder, format) returned result.is_current_written
      and every entry in result.whole { entry.format < format }
  }

  // One that this user can't look into is taken at its name.
  whole = list_whole_or_damaged(folder, format).filter(entry => {
    is_whole(folder, entry) catch io.Error { reason: :denied, .. } { true }
  })

  is_current_written = marks.is_written(folder, format)
  History { current: format, is_current_written, is_held: is_held(folder), whole }
}

// The folder is held while current/ has a file of this name. In a kept format it means nothing.
const hold = "held-by-a-rollback"

pub fn is_held(folder: SharedFolder) -> Bool { folder.root.exists("current/{hold}") }

pub fn put_hold(folder: SharedFolder, kept: Kept) {
  claim never uses files except [files.read, SharedFolder.make_empty_file, io.Folder.sync]
  claim if succeeds { io.Folder.sync(folder.root, kept.name) returned _ }

  path = "{kept.name}/{hold}"
  if not folder.root.exists(path) { folder.make_empty_file(path) }
  folder.root.sync(kept.name)
}

pub fn lift_hold(folder: SharedFolder) {
  claim never uses files except [io.Folder.remove, io.Folder.sync]
  claim before io.Folder.remove(_, path) { path == "current/" + hold }

  folder.root.remove("current/{hold}", durable: false)
  folder.root.sync("current")  // Even if it had gone, whoever removed it may have died here.
}
