import ./setting { set_lines }
import ./typewriter { typewriter }
import ./verse { read_lines }

// The gap before each stanza, and its count of rows.
fn shape(title: Str, text: Str) -> List<(Int, Int)> {
  rows = set_lines(read_lines(title, text), typewriter()).flat_map(rows_of)
  stanzas_of(rows).map(stanza => (Int(stanza.gap), Int(stanza.rows.size)))
}

test "blank rows part stanzas, and two make a deeper break than one" {
  expect shape("", "a\nb\n\nc\n\n\nd\n\n") == [(0, 2), (1, 1), (2, 1)]
}

test "a title stands a row above its poem" {
  expect shape("A title that is too long for the page", "a") == [(0, 2), (1, 1)]
}

test "wraps, steps and notes don't part a stanza" {
  expect shape("", "the quick brown fox jumps over the dog\n> a\n~ aside\nb") == [(0, 5)]
}

test "an empty poem has no stanzas" { expect shape("", "").is_empty() }
