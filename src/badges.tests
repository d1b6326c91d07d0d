import system { FakeDisk }
import unix { FileControl, FileInfo }

with Fs, Disk, FileInfo, FileControl = FakeDisk.new()

fn numbers_in(rack: io.Folder) -> List<Int> {
  read_held<Int>(rack).map(((_, number)) => number).sorted()
}

test "a rack shows just the badges that are held, whichever have been dropped" {
  rack = io.Folder.open_or_create("rack")
  var badges = List<Badge>(), expected = List<Int>()
  for number in 0..4 {
    badge = issue(rack, "{number}")
    if each(true, false) {
      badges.push(badge)
      expected.push(number)
    }
  }

  expect numbers_in(rack) == expected
  expect badges.all(badge => is_held(rack, badge.id) and not wait_for_release(rack, badge.id, 1s))
}

test "a damaged badge is an error while it's held, and is cleared away once it isn't" {
  rack = io.Folder.open_or_create("rack")
  damaged = issue(rack, each("", "\{", "true"))
  expect numbers_in(rack) fails Failure { kind: :broken, .. }

  _ = take damaged
  expect numbers_in(rack).is_empty()
  next = issue(rack, "1")
  expect rack.list_names() == [next.id]
}
