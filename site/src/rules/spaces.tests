// Pasted poems have spaces of many kinds, and characters that take no room.
import ./typewriter { set_rows }

const full_row = "the quick brown fox jumps over"

test "stars with spaces between them are all kept" {
  expect set_rows("*\u{a0}*\u{a0}*") == ["0 *\u{a0}*\u{a0}*"]
  expect set_rows("*\u{2003}*\u{2003}*") == ["0 *    *    *"]
}

test "spaces at the end of a line don't make it wrap" {
  expect set_rows(full_row + each(" \u{a0}", "\u{a0}\u{a0}", "\u{3000}", " \u{200b}"))
    == ["0 {full_row}"]
}

test "a wrap begins with a word, however the gap before it was typed" {
  expect set_rows("{full_row}{each(" \u{a0} \u{a0} ", "\u{a0} \u{a0}", "\u{2003}")}it")
    == ["0 {full_row}", "85 ↪it"]
}

test "a line with en spaces between its words is wrapped, and not squeezed" {
  expect set_rows("the quick brown fox jumps over".replace(" ", "\u{2002}"))
    == ["0 the  quick  brown  fox  jumps", "85 ↪over"]
}

test "any space before a line is an indent, which a wrap avoids and a mark may follow" {
  expect set_rows("{full_row} it\n{"\u{2007}".repeat(4)}in\n\u{c}> step")
    == ["0 {full_row}", "127 ↪it", "85 in", "161 step"]
}

test "a no-break or thin space still ties its neighbors, and a joiner stays on its word" {
  tied = "St{each("\u{a0}", "\u{2009}", "\u{202f}")}Ives\u{200d}"
  expect set_rows("the quick brown fox jumps {tied}")
    == ["0 the quick brown fox jumps", "85 ↪{tied}"]
}

// A Mac gives file names in this form, where が is か and a combining mark.
test "a kana isn't parted from its voicing mark, which takes no room" {
  full = "{"あ".repeat(17)}か\u{3099}"
  expect set_rows("{full}あ") == ["0 {full}", "85 ↪あ"]
}

test "soft hyphens don't make a line wrap" {
  line = "the qu\u{ad}ick br\u{ad}own fox jumps o\u{ad}ver"
  expect set_rows(line) == ["0 {line}"]
}
