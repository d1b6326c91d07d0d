// Copying and removing whole folders. A step's copy or a save may end up as the only one of the
// data, so a copy keeps modes, owners, times, attributes, links and holes, and refuses what it
// can't keep.
import file_details
import io
import system
import unix { FileControl, FileInfo, Metadata }
import ./failure { Failure }
import ./interruptions

const mounted = "something is mounted there"

// An entry that a copy can't keep, by its full name.
pub data Refusal { name: Text, why: Text }

// A folder that's being copied, or checked for whether it could be. `new_file` is any that has just
// been made on the same disk.
type Source { top: read io.Folder, new_file: read io.File, device: Int, mount: Int? }

fn Source.new(top: io.Folder, new_file: io.File) -> Source {
  Source {
    top,
    new_file,
    device: file_details.metadata_of(top).device,
    mount: mount_of(top.handle, top.name),
  }
}

type Entry = folder(io.Folder) | file(io.File) | link

// Opens the entry that's `name` in the folder `from`, and `path` in the whole source.
fn Source.admit(self, path: Str, name: Str, from: io.Folder) -> (Entry, Metadata) {
  interruptions.check()
  details = file_details.metadata_in(from, name) else fail from.error(name, :changed)
  match details.kind {
    :folder => {
      inner = from.subfolder(name)
      if details.device != @device { fail @refusal(path, mounted) }
      @check_mount(path, inner.handle)
      (:folder(inner), details)
    }
    :file => {
      file = from.open(name)
      @check_mount(path, file.handle)
      @check_file_device(path, details)
      (:file(file), details)
    }
    :link => (:link, details)
    :pipe | :socket | :char_device | :block_device | :unknown =>
      fail @refusal(path, "it isn't a file, a folder or a link")
  }
}

// On an overlay, files may have another device than their folders, but then so does a new one.
fn Source.check_file_device(self, path: Str, details: Metadata) {
  if details.device != @device and details.device != file_details.metadata_of(@new_file).device {
    fail @refusal(path, mounted)
  }
}

// A bind mount can have the same device as the folder that it's in.
fn Source.check_mount(self, path: Str, file: system.OpenFile) {
  if mount_of(file, @top.name_of(path)) != @mount { fail @refusal(path, mounted) }
}

// Returns none before Linux 5.8.
fn mount_of(file: system.OpenFile, name: Str) -> Int? {
  match FileInfo.id_of(file) {
    :ok(identity) => identity.mount
    :unsupported => none
    :failed(reason) => fail Refusal { name, why: "{reason}" }
  }
}

fn Source.refusal(self, path: Str, why: Str) -> Refusal {
  Refusal { name: @top.name_of(path), why }
}

// Through a link that leads out, whoever uses the copy would reach something that isn't in it.
fn Source.make_link_in(self, target: io.Folder, at: Str, path: Str) {
  leads_to = system.decode_file_name(file_details.link_target_in(@top, path))
  file_details.make_symlink_below(target, at, leads_to) catch io.Error {
    reason: :invalid | :denied,
    ..,
  } {
    fail @refusal(path, "it's a link that may lead out of the data")
  }
}

fn path_of(folder: Str, name: Str) -> Text {
  if folder == "" { name } else { "{folder}/{name}" }
}

// Fails with a Refusal at the first entry that `copy_into` would refuse, and changes nothing.
// `new_file` is any that has just been made on the same disk.
pub fn check_copyable(top: io.Folder, new_file: io.File) {
  Source(top, new_file).check_folder("", top) catch io.Error { reason: :denied, path, .. } {
    fail Refusal { name: path, why: "it can't be read" }
  }
}

fn Source.check_folder(self, folder: Str, from: io.Folder) {
  _ = attributes_to_keep(from.handle, from.name)
  for name in from.list_names() {
    path = path_of(folder, name)
    (entry, _) = @admit(path, name, from)
    match entry {
      :folder(inner) => @check_folder(path, inner)
      :file(file) => _ = attributes_to_keep(file.handle, file.name)

      // Its target is judged by the copy's own call, before that finds the name taken.
      :link => @make_link_in(@top, path, path) catch io.Error { reason: :exists, .. } {}
    }
  }
}

// An entry's path in the source, and its copy's in the target. "" is the top of either.
pub data Paths { from: Text = "", to: Text = "" }

fn Paths.below(self, name: Str) -> Paths {
  Paths { from: path_of(@from, name), to: path_of(@to, name) }
}

// `first_names` says where each file with several names was first copied to, by its inode.
type Copier { source: Source, target: read io.Folder, first_names: Map<Int, Text> = Map() }

// Copies a folder of `source` into an empty one of `target`, and syncs nothing. `folders` names the
// two, which are either the tops or directly in them. Links may lead anywhere below the top.
// The target may be on another disk. `new_file` is any that has just been made on the source's.
pub fn copy_into(
  source: io.Folder,
  target: io.Folder,
  new_file: io.File,
  folders: Paths = Paths {},
) {
  {
    var copier = Copier { source: Source(source, new_file), target }
    if folders.from == "" { return copier.fill_folder(folders, source, target) }

    (:folder(from), _) = copier.source.admit(folders.from, folders.from, source)
      else fail source.error(folders.from, :not_folder)
    copier.fill_folder(folders, from, target.subfolder(folders.to))
  } catch Refusal(refusal) {
    fail Failure { kind: :broken, message: "can't copy {refusal.name}: {refusal.why}" }
  }
}

fn Copier.fill_folder(edit self, paths: Paths, from: io.Folder, to: io.Folder) {
  details = file_details.metadata_of(from)
  for name in from.list_names() { @copy_entry(paths.below(name), name, from, to) }

  // This comes last, since the folder may be read-only, and filling it changes its time.
  keep_details(from.handle, to.handle, details, from.name)
}

fn Copier.copy_entry(edit self, paths: Paths, name: Str, from: io.Folder, to: io.Folder) {
  (entry, details) = @source.admit(paths.from, name, from)
  match entry {
    :folder(inner) => {
      if to.exists(name) { fail to.error(name, :exists) }  // Another disk may ignore case.
      to.make_folders(name, mode: 0o700, durable: false)
      @fill_folder(paths, inner, to.subfolder(name))
    }
    :file(file) => @copy_file(file, paths.to, details)
    :link => @copy_link(paths.from, paths.to, details)
  }
}

// Returns false if this is the first of the file's names to be copied.
fn Copier.link_to_earlier_name(edit self, at: Str, details: Metadata) -> Bool {
  if details.links <= 1 { return false }
  if @first_names.get(details.inode) is some(first) {
    file_details.make_hard_link_in(@target, first, at)
    return true
  }

  @first_names[details.inode] = at
  false
}

fn Copier.copy_file(edit self, from: io.File, at: Str, details: Metadata) {
  if @link_to_earlier_name(at, details) { return }

  to = @target.create_new(at, replacing: none, mode: 0o600)
  copy_bytes(from, to, details)
  keep_details(from.handle, to.handle, details, from.name)
  to.close()
}

fn Copier.copy_link(edit self, path: Str, at: Str, details: Metadata) {
  if @link_to_earlier_name(at, details) { return }

  @source.make_link_in(@target, at, path)

  // Only root can keep another user's ownership, and only a member can keep a group. In a
  // container, an ID from outside it is invalid.
  {
    file_details.set_metadata(@target, at, group: details.group)
    file_details.set_metadata(@target, at, user: details.user)
  } catch io.Error { reason: :denied | :invalid, .. } {}

  file_details.set_metadata(@target, at, modified: details.modified, accessed: details.accessed)
}

fn copy_bytes(from: io.File, to: io.File, details: Metadata) {
  match FileControl.clone_file(from.handle, to.handle) {
    :done => return
    :failed(:unsupported | :cross_device) => {}
    :failed(reason) => fail to.error(reason)
    else => fail to.error(:busy)
  }

  // Zeros are left as a hole. That goes block by block only if the original has holes, since small
  // ones would scatter an ordinary file, and slow its copy. Some disks prefer to write more than
  // their block at once.
  has_holes = details.blocks < details.size / 512
  block_size = details.block_size.clamp(512, 4096)
  var size = 0
  from.read_with(piece => {
    interruptions.check()
    if has_holes {
      write_blocks(to, size, piece, block_size)
    } else if not is_zeros(piece) {
      to.write_at(size, piece)
    }

    size += piece.size
  })

  to.resize(size)
}

fn is_zeros(bytes: [u8]) -> Bool { bytes.all(byte => byte == 0) }

// Writes each run of blocks in `piece` that aren't just zeros. The piece belongs at `offset`.
fn write_blocks(to: io.File, offset: Size, piece: [u8], block_size: Size) {
  var run_start = 0
  for start in 0..piece.size by block_size {
    end = min(start + block_size, piece.size)
    if not is_zeros(piece[start..end]) { continue }
    if run_start < start { to.write_at(offset + run_start, piece[run_start..start]) }
    run_start = end
  }

  if run_start < piece.size { to.write_at(offset + run_start, piece[run_start..]) }
}

fn keep_details(from: system.OpenFile, to: system.OpenFile, details: Metadata, name: Str) {
  copy_attributes(from, to, name)
  if not file_details.copy_permissions(from, to) {
    fail Refusal { name, why: "this user isn't in its group" }
  }

  // Only root can keep another user's ownership, and a set-ID bit mustn't pass to a new owner.
  copied = file_details.metadata_of(to)
  is_same_owner = copied.user == details.user and copied.group == details.group
  mode = details.mode & (if is_same_owner or details.kind is :folder { 0o7777 } else { 0o777 })
  file_details.set_metadata(to, mode: mode, modified: details.modified, accessed: details.accessed)
}

// The ACL that a folder gives to new files. `copy_permissions` copies only the folder's own.
const default_acl = "system.posix_acl_default"

// Security labels are left out, since the system gives each new file its own.
fn attributes_to_keep(file: system.OpenFile, name: Str) -> List<Text> {
  var keys = List<Text>()
  for raw in file_details.attributes(file) {
    if not raw.starts_with("user.") and raw != default_acl.bytes { continue }
    keys.push(raw.utf8() else fail Refusal { name, why: "an attribute's name isn't UTF-8" })
  }

  keys
}

fn copy_attributes(from: system.OpenFile, to: system.OpenFile, name: Str) {
  // A new folder inherits a default ACL, which an empty value removes.
  if file_details.attributes(to).any(raw => raw == default_acl.bytes) {
    set_attribute(to, default_acl, [], name)
  }

  for key in attributes_to_keep(from, name) {
    :ok(value) = FileInfo.get_attribute(from, key)
      else fail Refusal { name, why: "{key} can't be read" }
    set_attribute(to, key, value, name)
  }
}

fn set_attribute(file: system.OpenFile, key: Str, value: [u8], name: Str) {
  if FileControl.set_attribute(file, key, value) is :failed(reason) {
    fail Refusal { name, why: "{key}: {reason}" }
  }
}

// Removes a folder and all that's in it, even if some of its folders are read-only. A failure
// names an entry that's left.
pub fn remove(parent: io.Folder, name: Str) {
  {
    parent.remove_tree(name) catch io.Error { reason: :denied, .. } {
      make_removable(parent, name)
      parent.remove_tree(name)
    }
  } catch cause {
    fail parent.error(first_leaf(parent, name), cause.reason)
  }
}

// Follows each folder's first entry down, for as long as there's one to list.
fn first_leaf(parent: io.Folder, name: Str) -> Text {
  var path = copy name
  loop {
    names = parent.list_names(path) catch _ { return path }
    first = names.first() else return path
    path.add("/{first}")
  }
}

fn make_removable(parent: io.Folder, path: Str) {
  file_details.set_metadata(parent, path, mode: 0o700)
  for entry in parent.list(path) {
    if entry.stat.kind is :folder { make_removable(parent, "{path}/{entry.name}") }
  }
}
