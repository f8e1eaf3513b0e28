import ./setting { set_lines }
import ./typewriter { long_line, text_in, typewriter }
import ./verse { read_lines }
import ./words { joined }

// Each row's distance from the margin, in half ems, and its words.
fn layout(text: Str) -> List<Text> {
  rows = read_paragraphs("", text).flat_map(paragraph => rows_of(paragraph, typewriter()))
  rows.map(row => "{row.segment.x / 2116}: {text_in(row.segment)}")
}

test "spaces indent a paragraph's first row alone" {
  expect layout("\t  {long_line}\nand on")
    == ["4: the quick brown fox jumps", "0: over the dog", "0: and on"]
}

test "the marks of verse are ordinary characters" {
  expect layout("# a\n> b\n~ c\n\\# d") == ["0: # a", "0: > b", "0: ~ c", "0: # d"]
}

test "stars and backslashes work as in verse" {
  runs = joined(read_paragraphs("", `in *Salt* \*and\* d*mn bl*st`)[0].words)
  expect runs.map(run => (run.text, run.is_italic))
    == [("in ", false), ("Salt ", true), ("*and* d*mn bl*st", false)]
}

test "an indent that leaves no room gives way, and a word that's too wide is squeezed" {
  expect layout("{" ".repeat(99)}abc def") == ["32: abc", "0: def"]
  rows = rows_of(read_paragraphs("", "a {"o".repeat(31)} b")[0], typewriter())
  expect rows.map(row => (row.segment.x, row.segment.width)) == [(0, 2539), (0, 77_000), (0, 2539)]
}

test "a title is set as a poem's is" (words: List<Text>, design: Design) {
  title = "A {words.join(" ")}"
  expect rows_of(read_paragraphs(title, "")[0], design).map(row => row.segment)
    == set_lines(read_lines(title, ""), design)[0].segments
}
