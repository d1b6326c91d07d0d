// A badge is a small file that its owner keeps locked. The kernel lets go of a lock when its last
// holder ends, however that happens, so a locked badge stands for a living process, and no process
// ID or clock has to be trusted. Nobody outlives a power cut, so badges aren't synced.
//
// Callers hold the roster's lock, or they could see a new badge before it's locked and filled in.
import file_details
import io
import json { Json }
import unix { FileControl }
import uuid
import ./failure { Failure }

// It lasts until this is dropped, and every child that was given the file has closed it.
pub type Badge { pub readonly id: Text, pub readonly file: io.File }

pub fn new_id() -> Text {
  claim is_id(result)

  "{uuid.v4(Random.bytes(16))}"
}

// Whether `new_id` could have made this. A file with any other name is someone else's.
pub fn is_id(name: Str) -> Bool { uuid.parse(name) is not none }

// A badge has this name until it's ready, so one whose owner stops halfway is in nobody's way.
const unfinished = "unfinished-badge"

// Adds a badge to the rack, and clears away those of the dead.
pub fn issue(rack: io.Folder, contents: Str) -> Badge {
  claim never uses files except [
    files.read,
    is_held,
    io.Folder.remove,
    io.Folder.create_new,
    FileControl.rename_new_in,
    file_details.set_metadata,
    io.File.add,
    io.File.lock,
  ]
  claim before io.Folder.remove(from, name) {
    from == rack
      and (name == unfinished or (is_id(name) and last is_held(rack, name) returned false))
  }

  // The new badge isn't cleared away before it's locked, and nothing else is renamed.
  claim before io.Folder.remove(_, _) { io.Folder.create_new never called }
  claim before FileControl.rename_new_in(from_folder, from, to_folder, _) {
    from_folder == rack.handle and from == unfinished and to_folder == rack.handle
  }

  // A badge is whole from the moment that it's locked, so an owner who dies here can't be seen
  // holding a damaged one.
  claim before io.File.lock(_, _, is_shared) {
    is_shared or any io.Folder.create_new(within, name) returned blank {
      within == rack and name == unfinished and io.File.add(blank, contents) returned _
    }
  }

  // Commands are given its file, so that's open only to read.
  claim if succeeds {
    is_id(result.id)
      and FileControl.rename_new_in(rack.handle, unfinished, rack.handle, result.id) returned :done
      and io.File.lock(result.file, shared: false) returned _
      and any io.Folder.open(within, name) returned file {
        within == rack and name == result.id and file == result.file
      }
  }

  for stale in rack.list_names() {
    if is_id(stale) and not is_held(rack, stale) { rack.remove(stale, durable: false) }
  }

  rack.remove(unfinished, durable: false)
  blank = rack.create_new(unfinished, replacing: none)

  // Whoever may use the rack has to open it, whatever this user's umask, to see if it's held.
  file_details.set_metadata(blank, mode: 0o644)
  blank.add(contents)

  id = new_id()
  if FileControl.rename_new_in(rack.handle, unfinished, rack.handle, id) is :failed(reason) {
    fail rack.error(id, reason)
  }

  file = rack.open(id)
  file.lock(0s)
  Badge { id, file }
}

// Returns false if the badge is still held after `wait`. This one call needs no roster lock, since
// a badge that has been released is never held again.
pub fn wait_for_release(rack: io.Folder, id: Str, wait: Duration) -> Bool {
  claim never uses files except [files.read, io.File.lock]
  claim if succeeds {
    result
      == (io.Folder.open(rack, id) failed io.Error { reason: :missing, .. }
        or io.File.lock returned _)
  }

  claim before io.File.lock(file, limit, is_shared) {
    limit == wait and is_shared and any io.Folder.open(within, name) returned opened {
      within == rack and name == id and opened == file
    }
  }

  claim if succeeds and not result { io.File.lock failed io.Error { reason: :busy, .. } }

  file = rack.open(id) catch io.Error { reason: :missing, .. } { return true }
  file.lock(wait, shared: true) catch io.Error { reason: :busy, .. } { return false }
  true
}

pub fn is_held(rack: io.Folder, id: Str) -> Bool {
  claim if succeeds {
    last wait_for_release(rack, id) returned released and result == not released
  }

  not wait_for_release(rack, id, 0s)
}

// Fails at a badge that it can't understand, since its owner may be the one to stop an upgrade.
pub fn read<T: Json + Owned>(rack: io.Folder, id: Str) -> T {
  claim if succeeds {
    last io.Folder.read(rack, id) returned written
      and json.decode<T>(written) returns value
      and identical(result, value)
  }

  json.decode<T>(rack.read(id)) catch json.Error(cause) {
    fail Failure { kind: :broken, message: "{rack.name_of(id)} is in use, but damaged: {cause}" }
  }
}

// Returns what the living owners wrote on their badges, each with its ID.
pub fn read_held<T: Json + Owned>(rack: io.Folder) -> List<(Text, T)> {
  // Every badge in the rack is there, unless it was seen to be released.
  claim if succeeds {
    last io.Folder.list_names(rack, "") returned ids and every id in ids {
      not is_id(id) or is_held(rack, id) returned false or any entry in result { entry.0 == id }
    }
  }

  claim if succeeds {
    every entry in result {
      is_held(rack, entry.0) returned true and any read<T>(from, id) returned written {
        from == rack and id == entry.0 and identical(written, entry.1)
      }
    }
  }

  var held = List<(Text, T)>()
  for id in rack.list_names() {
    if is_id(id) and is_held(rack, id) { held.push((id, read<T>(rack, id))) }
  }

  held
}
