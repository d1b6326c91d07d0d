// Copying and removing whole folders. The copy is going to replace the original, so it keeps modes,
// owners, times, attributes, links and holes, and refuses what it can't keep.
import file_details
import io
import system
import unix { FileControl, FileInfo, Metadata }
import ./failure { Failure }

const mounted = "something is mounted there"

// `first_names` says where each file with several names was first copied to, by its inode.
type Copier {
  source: read io.Folder,
  target: read io.Folder,
  device: Int,
  mount: Int?,
  first_names: Map<Int, Text> = Map(),
}

// Copies all of `source` into the empty folder `target`, and syncs nothing.
pub fn copy_into(source: io.Folder, target: io.Folder) {
  device = file_details.metadata_of(source).device
  var copier = Copier { source, target, device, mount: mount_of(source.handle, source.name) }
  copier.fill_folder("", source, target)
}

fn Copier.fill_folder(edit self, path: Str, from: io.Folder, to: io.Folder) {
  details = file_details.metadata_of(from)
  if details.device != @device { fail @refusal(path, mounted) }
  for name in from.list_names() {
    @copy_entry(if path == "" { name } else { "{path}/{name}" }, name, from, to)
  }

  // This comes last, since the folder may be read-only, and filling it changes its time.
  keep_details(from.handle, to.handle, details, from.name)
}

// The entry is `name` in the folder `from`, and `path` in the whole source.
fn Copier.copy_entry(edit self, path: Str, name: Str, from: io.Folder, to: io.Folder) {
  details = file_details.metadata_in(from, name) else fail from.error(name, :changed)
  match details.kind {
    :folder => {
      inner = from.subfolder(name)
      @check_mount(path, inner.handle)
      to.make_folders(name, mode: 0o700, durable: false)
      @fill_folder(path, inner, to.subfolder(name))
    }
    :file => @copy_file(path, details)
    :link => @copy_link(path, details)
    :pipe | :socket | :char_device | :block_device | :unknown =>
      fail @refusal(path, "it isn't a file, a folder or a link")
  }
}

// Returns false if this is the first of the file's names to be copied.
fn Copier.link_to_earlier_name(edit self, path: Str, details: Metadata) -> Bool {
  if details.links <= 1 { return false }
  if @first_names.get(details.inode) is some(first) {
    file_details.make_hard_link_in(@target, first, path)
    return true
  }

  @first_names[details.inode] = path
  false
}

fn Copier.copy_file(edit self, path: Str, details: Metadata) {
  from = @source.open(path)
  @check_mount(path, from.handle)
  if @link_to_earlier_name(path, details) { return }

  to = @target.create_new(path, replacing: none, mode: 0o600)

  // On an overlay, files may have another device than their folders, but then so does a new one.
  if details.device != @device and details.device != file_details.metadata_of(to).device {
    fail @refusal(path, mounted)
  }

  copy_bytes(from, to)
  keep_details(from.handle, to.handle, details, from.name)
  to.close()
}

// Through a link that leads out, a step would change something that isn't the copy.
fn Copier.copy_link(edit self, path: Str, details: Metadata) {
  if @link_to_earlier_name(path, details) { return }

  leads_to = system.decode_file_name(file_details.link_target_in(@source, path))
  file_details.make_symlink_below(@target, path, leads_to) catch io.Error {
    reason: :invalid | :denied,
    ..,
  } {
    fail @refusal(path, "it's a link that may lead out of the data")
  }

  // Only root can keep another user's ownership, and only a member can keep a group. In a
  // container, an ID from outside it is invalid.
  {
    file_details.set_metadata(@target, path, group: details.group)
    file_details.set_metadata(@target, path, user: details.user)
  } catch io.Error { reason: :denied | :invalid, .. } {}

  file_details.set_metadata(@target, path, modified: details.modified, accessed: details.accessed)
}

// A bind mount can have the same device as the folder that it's in.
fn Copier.check_mount(self, path: Str, file: system.OpenFile) {
  if mount_of(file, @source.name_of(path)) != @mount { fail @refusal(path, mounted) }
}

// Returns none before Linux 5.8.
fn mount_of(file: system.OpenFile, name: Str) -> Int? {
  match FileInfo.id_of(file) {
    :ok(identity) => identity.mount
    :unsupported => none
    :failed(reason) => fail cannot_copy(name, "{reason}")
  }
}

fn Copier.refusal(self, path: Str, why: Str) -> Failure { cannot_copy(@source.name_of(path), why) }

fn cannot_copy(name: Str, why: Str) -> Failure {
  Failure { kind: :broken, message: "can't copy {name}: {why}" }
}

fn copy_bytes(from: io.File, to: io.File) {
  match FileControl.clone_file(from.handle, to.handle) {
    :done => return
    :failed(:unsupported | :cross_device) => {}
    :failed(reason) => fail to.error(reason)
    else => fail to.error(:busy)
  }

  var size = 0
  from.read_with(piece => {
    if piece.any(byte => byte != 0) { to.write_at(size, piece) }  // Zeros are left as a hole.
    size += piece.size
  })

  to.resize(size)
}

fn keep_details(from: system.OpenFile, to: system.OpenFile, details: Metadata, name: Str) {
  copy_attributes(from, to, name)
  if not file_details.copy_permissions(from, to) {
    fail cannot_copy(name, "this user isn't in its group")
  }

  // Only root can keep another user's ownership, and a set-ID bit mustn't pass to a new owner.
  copied = file_details.metadata_of(to)
  is_same_owner = copied.user == details.user and copied.group == details.group
  mode = details.mode & (if is_same_owner or details.kind is :folder { 0o7777 } else { 0o777 })
  file_details.set_metadata(to, mode: mode, modified: details.modified, accessed: details.accessed)
}

// The ACL that a folder gives to new files. `copy_permissions` copies only the folder's own.
const default_acl = "system.posix_acl_default"

// Security labels are left out, since the system gives each new file its own.
fn copy_attributes(from: system.OpenFile, to: system.OpenFile, name: Str) {
  // A new folder inherits a default ACL, which an empty value removes.
  if file_details.attributes(to).any(raw => raw == default_acl.bytes) {
    set_attribute(to, default_acl, [], name)
  }

  for raw in file_details.attributes(from) {
    if not raw.starts_with("user.") and raw != default_acl.bytes { continue }
    key = raw.utf8() else fail cannot_copy(name, "an attribute's name isn't UTF-8")
    :ok(value) =
      FileInfo.get_attribute(from, key) else fail cannot_copy(name, "{key} can't be read")
    set_attribute(to, key, value, name)
  }
}

fn set_attribute(file: system.OpenFile, key: Str, value: [u8], name: Str) {
  if FileControl.set_attribute(file, key, value) is :failed(reason) {
    fail cannot_copy(name, "{key}: {reason}")
  }
}

// Removes a folder and all that's in it, even if some of its folders are read-only.
pub fn remove(parent: io.Folder, name: Str) {
  parent.remove_tree(name) catch io.Error { reason: :denied, .. } {
    make_removable(parent, name)
    parent.remove_tree(name)
  }
}

fn make_removable(parent: io.Folder, path: Str) {
  file_details.set_metadata(parent, path, mode: 0o700)
  for entry in parent.list(path) {
    if entry.stat.kind is :folder { make_removable(parent, "{path}/{entry.name}") }
  }
}
