fn set(text: Str) -> Formats { Formats.read(text) else panic("the test gave a bad set") }

test "writing takes a format that it can both read and write" {
  release = Participant { name: "notes 2.0", reads: set("1-2"), writes: set("2-3") }
  expect release.may(:reading, 1) and not release.may(:writing, 1)
  expect release.may(:reading, 2) and release.may(:writing, 2)
  expect not release.may(:reading, 3) and not release.may(:writing, 3)
}

test "a name is one printable line" {
  expect is_name("café 2.0")
  expect not is_name(each("", "a\nb", "a\tb", "\u{1b}[2J", "a\u{202e}b"))
}
