// Keeps formats from 1 up. Each letter is for one: written, unwritten or missing.
fn kept_as(letters: Str) -> List<Kept> {
  var kept = List<Kept>()
  for at, letter in letters.bytes {
    if letter != 'm' {
      kept.push(Kept { name: "", format: at + 1, is_written: letter == 'w' })
    }
  }

  kept
}

// How far back a rollback can go, if the current format's writes don't count.
fn reach_back(whole: [Kept], current: Format) -> Format {
  unwritten = History { current, is_current_written: false, is_held: false, whole }
  written = History { ..unwritten, is_current_written: true }
  oldest = unwritten.oldest_lossless(is_current_saved: false)
  expect unwritten.oldest_lossless(is_current_saved: true) == oldest
  expect written.oldest_lossless(is_current_saved: true) == oldest
  expect written.oldest_lossless(is_current_saved: false) == current
  oldest
}

expect reach_back(kept_as(""), 1) == 1
expect reach_back(kept_as("uuu"), 4) == 1
expect reach_back(kept_as("wuu"), 4) == 1
expect reach_back(kept_as("uwu"), 4) == 2
expect reach_back(kept_as("uuw"), 4) == 3
expect reach_back(kept_as("umu"), 4) == 3
expect reach_back(kept_as("uum"), 4) == 4
expect reach_back(kept_as("uu") + kept_as("mwu"), 4) == 3

test "a kept format's name reads back" (format: Format, is_written: Bool) {
  name = new_name(format, is_written)
  expect parse_name(name) == Kept { name, format, is_written }
}

test "no other name is taken for a kept format" {
  id = badges.new_id()
  name =
    each("kept-1", "kept-1-written-old", "kept-1-{id}", "kept-1-mine-{id}", "kept--written-{id}")
  expect parse_name(name) is none
}
