fn members(text: Str) -> List<Int> {
  set = Formats.read(text) else panic("the test gave a bad set")
  var found = List<Int>()
  for format in 0..10 {
    if set.has(format) { found.push(format) }
  }

  found
}

test "a set has both ends of each range, and nothing in a gap" {
  expect members("0") == [0]
  expect members("1-3,5") == [1, 2, 3, 5]
  expect members("7,2-4,3-3") == [2, 3, 4, 7]
  expect members("8-9223372036854775807") == [8, 9]
  expect members("none").is_empty()
}

test "anything else is refused" {
  text = each("", ",", "1,", "-1", "1-", "3-1", "1-2-3", "+1", " 1", "v1", "9223372036854775808")
  expect Formats.read(text) is none
}

// A registration is saved as this text, and other processes judge by what they read back.
test "a set reads back from its text" (ends: List<(Format, Format)>) {
  set = Formats { spans: ends.map(((a, b)) => Span { first: min(a, b), last: max(a, b) }) }
  expect Formats.read("{set}") == set
}
