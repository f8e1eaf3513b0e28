import ./setting { set_lines }
import ./typewriter { long_line, typewriter }
import ./verse { read_lines }

// The gap before each stanza, and its count of rows.
fn shape(title: Str, text: Str) -> List<(Int, Int)> {
  rows = set_lines(read_lines(title, text), typewriter()).flat_map(rows_of)
  stanzas_of(rows).map(stanza => (Int(stanza.gap), Int(stanza.rows.size)))
}

test "blank rows part stanzas, and two make a deeper break than one" {
  expect shape("", "a\nb\n\nc\n\n\nd\n\n") == [(0, 2), (1, 1), (2, 1)]
}

test "a title stands a row above its poem" {
  expect shape("A title that is too long for the page", "a") == [(0, 2), (1, 1)]
}

test "wraps and steps don't part a stanza" { expect shape("", "{long_line}\n> a\nb") == [(0, 4)] }

test "a heading or an epigraph that's typed against a stanza is no part of it" {
  expect shape("", "# II\na\nb\n~ 1923") == [(0, 1), (0, 2), (0, 1)]
}

test "a page mark neither makes a stanza break nor deepens one" {
  expect shape("T", "[new page]\na\n[new page]\nb\n\n[new page]\n\nc") == [(0, 1), (1, 2), (2, 1)]
}

test "an empty poem has no stanzas" { expect shape("", "").is_empty() }
