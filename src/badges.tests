import file_details
import system { FakeDisk }
import unix { FileControl, FileInfo }

with Fs, Disk, FileInfo, FileControl = FakeDisk.new()

fn numbers_in(rack: io.Folder) -> List<Int> {
  read_held<Int>(rack).map(((_, number)) => number).sorted()
}

test "a rack shows just the badges that are held, whichever have been dropped" {
  rack = io.Folder.open_or_create("rack")
  var badges = List<Badge>(), expected = List<Int>()
  for number in 0..4 {
    badge = issue(rack, "{number}")
    if each(true, false) {
      badges.push(badge)
      expected.push(number)
    }
  }

  expect numbers_in(rack) == expected
  expect badges.all(badge => is_held(rack, badge.id) and not wait_for_release(rack, badge.id, 1s))
}

test "a damaged badge is an error while it's held, and is cleared away once it isn't" {
  rack = io.Folder.open_or_create("rack")
  damaged = issue(rack, each("", "\{", "true"))
  expect numbers_in(rack) fails Failure { kind: :broken, .. }

  _ = take damaged
  expect numbers_in(rack).is_empty()
  next = issue(rack, "1")
  expect rack.list_names() == [next.id]
}

// One that can't be opened can't be seen to be released, so it would hold everyone up for good.
test "anyone may read a badge, whatever its owner's umask and wherever that owner stops" {
  rack = io.Folder.open_or_create("rack")
  Fs.default_umask = each(0o000, 0o022, 0o027, 0o077)
  changes = each(0..=12)
  Fs.failing_changes = [changes]
  is_issued = {
    _ = issue(rack, "1")
    true
  } catch _ {
    false
  }

  if changes == 12 { expect is_issued }  // So no change was left out.
  for id in rack.list_names().filter(name => is_id(name)) {
    expect file_details.metadata_in(rack, id)?.mode == 0o644
  }

  Fs.failing_changes = []
  next = issue(rack, "2")
  expect rack.list_names() == [next.id]
}
