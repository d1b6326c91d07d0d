import system { FakeDisk }

with Fs, Disk, FileInfo, FileControl = FakeDisk.new()

fn copy_a_to_b() {
  copy_into(io.Folder.open_or_create("a"), io.Folder.open_or_create("b"), io.open_to_write("new"))
}

fn refusal_to_copy() -> Text {
  copy_a_to_b() catch Failure(refusal) { return refusal.message }
  ""
}

// The name of the entry that a check refuses.
fn refusal_to_pass() -> Text {
  new_file = io.open_to_write("new")
  check_copyable(io.Folder.open_to_edit("a"), new_file) catch Refusal(refusal) {
    return refusal.name
  }

  ""
}

fn details_of(path: Path) -> Metadata {
  file_details.metadata(path, false) else panic("the file is missing")
}

test "a copy has the same bytes" (start: List<u8>, has_gap: Bool, end: List<u8>, clones: Bool) {
  Fs.supports_clones = clones
  contents = concat([start, List.filled(if has_gap { 200_000 } else { 0 }, u8(0)), end])
  Fs.files["a/deep/down/file"] = contents
  copy_a_to_b()
  expect io.read("b/deep/down/file") == contents
}

test "a copy keeps modes, times and links, and shares no file with the original" {
  Fs.files["a/locked/file"] = copy "x".bytes
  io.make_folders("a/empty")
  file_details.make_hard_link("a/locked/file", "a/twin")
  file_details.make_symlink("../twin", "a/locked/link")
  file_details.set_times("a/twin", system.FileTime.from_seconds(5), system.FileTime.from_seconds(6))
  file_details.chmod("a/twin", 0o440)
  file_details.chmod("a/locked", 0o2550)
  copy_a_to_b()

  expect io.list_names("b") == ["empty", "locked", "twin"]
  expect details_of("b/twin").mode == 0o440 and details_of("b/locked").mode == 0o2550
  expect details_of("b/twin").modified == system.FileTime.from_seconds(5)
  expect io.is_same_file("b/twin", "b/locked/file") and not io.is_same_file("b/twin", "a/twin")
  expect file_details.link_target("b/locked/link") == "../twin".bytes

  remove(io.Folder.open_to_edit("."), "b")
  expect not io.exists("b") and io.read_text("a/locked/file") == "x"
}

test "what can't be kept inside the copy is refused" {
  io.make_folders("a/odd")
  match each(0..5) {
    0 => file_details.make_symlink("../../a/file", "a/odd/link")
    1 => file_details.make_symlink("/here/a/file", "a/odd/link")
    2 => file_details.make_pipe("a/odd/pipe", 0o600)
    3 => {
      io.save("a/odd/file", "x")
      Fs.mount("a/odd/file")
    }
    else => Fs.mount("a/odd")
  }

  expect refusal_to_copy().starts_with("can't copy a/odd")
  expect refusal_to_pass().starts_with("a/odd")
}

// The fake disk has no bind mounts, so the answers are scripted, in the order that a copy asks.
test "a folder or a file that's mounted from the same disk is refused" {
  Fs.files["a/folder/file"] = copy "x".bytes
  file_details.make_hard_link("a/folder/file", "a/folder/twin")
  mounted = each("a/folder", "a/folder/file", "a/folder/twin")
  for path in ["a", "a/folder", "a/folder/file", "a/folder/twin"] {
    mount = if path == mounted { 2 } else { 1 }
    FileInfo.id_of.answer_next(:ok(unix.FileIdentity { mount, created: none }))
  }

  expect refusal_to_copy() == "can't copy {mounted}: something is mounted there"
}

// A step's copy takes the original's place, and a save outlives it, so what's skipped is lost.
test "whichever call fails, a copy that says it succeeded is whole" {
  paths = ["first", "one/inner", "one/two/deep", "one/z-last", "z-last"]
  for path in paths { Fs.files["a/{path}"] = copy "{path}".repeat(9000).bytes }
  file_details.make_hard_link("a/first", "a/one/twin")
  file_details.make_symlink("../first", "a/one/link")
  Fs.supports_clones = each(true, false)

  is_copied = simulate(() => {
    {
      copy_a_to_b()
      true
    } catch _ {
      false
    }
  })

  if not is_copied { return }
  for path in paths {
    expect io.Folder.open_to_read("b").read_text(path) == path.repeat(9000)
  }

  expect io.is_same_file("b/first", "b/one/twin")
  expect file_details.link_target("b/one/link") == "../first".bytes
}

// Copies a/data to /tmp/saved, which is on another disk.
fn copy_data(new_file: Path = "new") {
  io.make_folders("/tmp/saved")
  target = io.Folder.open_to_edit("/tmp")
  folders = Paths { from: "data", to: "saved" }
  copy_into(io.Folder.open_to_edit("a"), target, io.open_to_write(new_file), folders)
}

test "a part is copied under a new name, with its own mode and the links that a whole copy keeps" {
  for path in ["a/format", "a/data/data/file"] { Fs.files[path] = copy "x".bytes }
  file_details.make_hard_link("a/data/data/file", "a/data/twin")
  file_details.make_symlink("../format", "a/data/link")
  file_details.set_times("a/data", system.FileTime.from_seconds(5), system.FileTime.from_seconds(6))
  file_details.chmod("a/data", 0o550)
  Fs.supports_clones = each(true, false)
  copy_data()

  expect io.list_names("/tmp") == ["saved"]
  expect io.list_names("/tmp/saved") == ["data", "link", "twin"]
  expect details_of("/tmp/saved").mode == 0o550
  expect details_of("/tmp/saved").modified == system.FileTime.from_seconds(5)
  expect io.read_text("/tmp/saved/twin") == "x"
  expect io.is_same_file("/tmp/saved/twin", "/tmp/saved/data/file")
  expect file_details.link_target("/tmp/saved/link") == "../format".bytes
}

test "a part is refused for what a whole copy refuses" {
  Fs.files["a/data/file"] = copy "x".bytes
  match each(0..4) {
    0 => file_details.make_symlink("../../a/data/file", "a/data/link")
    1 => file_details.make_pipe("a/data/pipe", 0o600)
    2 => Fs.mount("a/data/file")
    else => Fs.mount("a/data")
  }

  message = refusal_to_copy()
  expect message.starts_with("can't copy a/data")
  copy_data() catch Failure(refusal) {
    expect refusal.message == message
    return
  }

  expect false
}

// On an overlay, a file has another device than its folder, and so does any new one there.
test "a file isn't taken for a mount because its copy is on another disk" {
  Fs.files["a/data/file"] = copy "x".bytes
  Fs.mount("a/data/file")
  copy_data(new_file: "a/data/file")
  expect io.read_text("/tmp/saved/file") == "x"
}

test "two folders aren't merged by a disk that takes their names for one" {
  for path in ["a/data/Notes/one", "a/data/notes/two"] { io.make_folders(system.any_path(path)) }
  Fs.ignores_case = true
  expect copy_data() fails io.Error { reason: :exists, .. }
}
