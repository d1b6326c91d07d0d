// Names for what the holder of a write turn needs only during that turn. There are three kinds:
//
//   a step's copy of current/, until it's sealed (drafts.stet)
//   a forgotten format, while it's being deleted (forgetting.stet)
//   an empty file, which says that a swap may not be on the disk yet (swaps.stet)
//
// On the disk all three are called draft-ID. Nobody has to tell them apart, since one that's found
// at the start of a turn is just a leftover.
import ./badges
import ./shared_folder { SharedFolder }

const prefix = "draft-"

// No name is used twice, so a stray process from a dead upgrade can't reach a later one's copy.
pub fn new_name() -> Text { "{prefix}{badges.new_id()}" }

pub fn is_name(name: Str) -> Bool { name.strip_prefix(prefix) is some(id) and badges.is_id(id) }

pub fn exists(folder: SharedFolder) -> Bool { folder.root.list_names().any(name => is_name(name)) }
