// A badge is a small file that its owner keeps locked. The kernel lets go of a lock when its last
// holder ends, however that happens, so a locked badge stands for a living process, and no process
// ID or clock has to be trusted. Nobody outlives a power cut, so badges aren't synced.
//
// Callers hold the roster's lock, or they could see a new badge before it's locked and filled in.
import io
import json { Json }
import uuid
import ./failure { Failure }

// It lasts until this is dropped, and every child that was given the file has closed it.
pub type Badge { pub readonly id: Text, pub readonly file: io.File }

pub fn new_id() -> Text { "{uuid.v4(Random.bytes(16))}" }

// Adds a badge to the rack, and clears away those of the dead.
pub fn issue(rack: io.Folder, contents: Str) -> Badge {
  for stale in rack.list_names() {
    if not is_held(rack, stale) { rack.remove(stale, durable: false) }
  }

  id = new_id()
  file = rack.create_new(id, replacing: none)
  file.lock(0s)
  file.add(contents)
  Badge { id, file }
}

// Returns false if the badge is still held after `wait`. This one call needs no roster lock, since
// a badge that has been released is never held again.
pub fn wait_for_release(rack: io.Folder, id: Str, wait: Duration) -> Bool {
  file = rack.open(id) catch io.Error { reason: :missing, .. } { return true }
  file.lock(wait, shared: true) catch io.Error { reason: :busy, .. } { return false }
  true
}

pub fn is_held(rack: io.Folder, id: Str) -> Bool { not wait_for_release(rack, id, 0s) }

// Fails at a badge that it can't understand, since its owner may be the one to stop an upgrade.
pub fn read<T: Json + Owned>(rack: io.Folder, id: Str) -> T {
  json.decode<T>(rack.read(id)) catch json.Error(cause) {
    fail Failure { kind: :broken, message: "{rack.name_of(id)} is in use, but damaged: {cause}" }
  }
}

// Returns what the living owners wrote on their badges, each with its ID.
pub fn read_held<T: Json + Owned>(rack: io.Folder) -> List<(Text, T)> {
  var held = List<(Text, T)>()
  for id in rack.list_names() {
    if is_held(rack, id) { held.push((id, read<T>(rack, id))) }
  }

  held
}
