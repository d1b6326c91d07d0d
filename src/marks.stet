// Whether the current data has had a write turn since a step made it. Two empty files say so, and
// they're in turns/, since a writer may have no right to change any other part of the layout:
//
//   unwritten-N   is made before the swap to N, and the first write turn removes it for good
//   written-N     says that this has been done and synced, so later turns needn't do anything
//
// Data with neither counts as written, so losing a mark can't lose a write. So does data with both,
// as after a backup has been unpacked over the folder.
import io
import ./formats { Format }
import ./shared_folder { SharedFolder }
import ./swaps

fn unwritten(format: Format) -> Text { "turns/unwritten-{format}" }
fn written(format: Format) -> Text { "turns/written-{format}" }

// Returns none unless this is the name of a mark.
fn format_of(name: Str) -> Format? {
  formats.parse_format(try (name.strip_prefix("unwritten-") else name.strip_prefix("written-")))
}

pub fn is_written(folder: SharedFolder, current: Format) -> Bool {
  // The marks that let a write turn start never pass for unwritten, whatever is beside them.
  claim if succeeds and not result {
    io.Folder.exists(folder.root, unwritten(current)) returned true
      and io.Folder.exists(folder.root, written(current)) returned false
  }

  claim if succeeds and result {
    io.Folder.exists(folder.root, unwritten(current)) returned false
      or io.Folder.exists(folder.root, written(current)) returned true
  }

  not folder.root.exists(unwritten(current)) or folder.root.exists(written(current))
}

// A write turn calls this before its command starts.
pub fn record_write(folder: SharedFolder, current: Format) {
  claim never uses files except [
    files.read,
    swaps.settle,
    io.Folder.remove,
    io.Folder.sync,
    SharedFolder.make_empty_file,
  ]

  claim before io.Folder.remove(_, path) { path == unwritten(current) }

  // A power cut can't take a write away by undoing the swap before it, or hide it by bringing the
  // mark back. Only once that's so does the other mark let later turns skip the work.
  claim if succeeds {
    io.Folder.exists(folder.root, written(current)) returned true
      or SharedFolder.make_empty_file(folder, written(current)) returned _
  }

  claim before SharedFolder.make_empty_file(_, _) {
    swaps.settle(folder) returned _
      and io.Folder.remove(folder.root, unwritten(current)) returned _
      and after io.Folder.remove(_, _) returned _ {
        io.Folder.sync(folder.root, "turns") returned _
      }
  }

  if folder.root.exists(written(current)) { return }

  swaps.settle(folder)
  folder.root.remove(unwritten(current), durable: false)
  folder.root.sync("turns")  // Even if the mark had gone, whoever removed it may have died here.
  folder.make_empty_file(written(current))
}

// Gets the marks ready for a swap to the format `next`, which may yet not happen.
pub fn prepare(folder: SharedFolder, current: Format, next: Format, is_next_written: Bool) {
  claim never uses files except [
    files.read,
    io.Folder.remove,
    io.Folder.sync,
    SharedFolder.make_empty_file,
  ]
  claim before io.Folder.remove(_, name) { format_of(name) is some(format) and format != current }
  claim before SharedFolder.make_empty_file(_, path) {
    path == unwritten(next) and not is_next_written
  }

  rack = folder.root.subfolder("turns")
  for name in rack.list_names() {
    if format_of(name) is some(format) and format != current { rack.remove(name, durable: false) }
  }

  if not is_next_written { folder.make_empty_file(unwritten(next)) }
  rack.sync()
}
