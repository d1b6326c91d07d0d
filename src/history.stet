// The formats that a folder can go back to. Each is a folder that was once current/, and now has a
// name that gives its format.
//
// Such a folder is kept only while that format is below the current one. So the swap that changes
// the format also settles what's kept, and there's no list that a crash could leave out of step.
import ./badges
import ./formats { Format }
import ./shared_folder { SharedFolder }

pub data Kept { name: Text, format: Format }

pub fn new_name(format: Format) -> Text { "kept-{format}-{badges.new_id()}" }

// Returns none unless `new_name` could have made this. Any other name is someone else's.
pub fn parse_name(name: Str) -> Kept? {
  (number, id) = (try name.strip_prefix("kept-")).cut('-')
  if not badges.is_id(try id) { return none }
  Kept { name, format: try formats.parse_format(number) }
}

// `kept` has the oldest first.
pub data History { format: Format, kept: List<Kept> }

// The caller has read `format` in a turn or under the roster's lock, and still has that.
pub fn read(folder: SharedFolder, format: Format) -> History {
  kept = folder.root.list_names()
    .filter_map(name => parse_name(name))
    .filter(entry => entry.format < format)
    .sorted_by(entry => entry.format)
  History { format, kept }
}
