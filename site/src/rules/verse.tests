import unicode
import ./words { plain_text }

fn outline(text: Str, title: Str = "") -> List<Text> {
  read_lines(title, text).map(line => {
    "{line.source} {line.kind.name} {line.indent} {plain_text(line.words)}"
  })
}

test "each mark gives its kind of line" {
  expect outline("~ for Ann\n\n# I\nRain\n    on slate\n> and stone", title: "Roof") == [
    "0 title 0 Roof",
    "1 epigraph 0 for Ann",
    "3 section 0 I",
    "4 verse 0 Rain",
    "5 verse 4 on slate",
    "6 step 0 and stone",
  ]
}

test "pasted indents, blank rows and line endings are understood" {
  expect outline("\ta\r\n\u{a0} \r\n\u{a0}\u{2003}b") == ["1 verse 2 a", "3 verse 3 b"]
}

test "a row that shows nothing is a stanza break, whatever space it has" {
  space = each("\u{2009}", " \u{202f}", "\u{2060}", "\u{c}", "\r\r")
  expect outline("a\n{space}\nb") == ["1 verse 0 a", "3 verse 0 b"]
}

test "a mark that's alone, escaped or joined to a word is the poet's" {
  expect outline("~ \n\\> a\n#1 fan") == ["1 verse 0 ~", "2 verse 0 > a", "3 verse 0 #1 fan"]
}

test "a step with no verse before it is an ordinary line" {
  expect outline("> a\n# II\n> b") == ["1 verse 0 a", "2 section 0 II", "3 verse 0 b"]
}

fn kinds(text: Str) -> Text {
  read_lines("Title", text)[1..].map(line => line.kind.name).join(" ")
}

test kinds {
  "a\n~ b\nc"               => "verse direction verse"
  "a\n> b\n~ c\n  ~ d\n> e" => "verse step direction direction verse"
  "~ a\nb\n~ c"             => "epigraph verse epigraph"
  "a\n\n~ b\nc"             => "verse epigraph verse"
  "a\n~ b\n\u{200e}\nc"     => "verse epigraph verse"
  "a\n~ b\n\n~ c\nd"        => "verse epigraph epigraph verse"
  "a\n~ b\n# c\n~ d\ne"     => "verse epigraph section epigraph verse"
}

test "a page mark is no line, whatever spaces it has around it" {
  space = each("", "  ", "\t", "\u{a0}\u{2003}", "\u{200b}")
  text = "a\n{space}[new page]{space}\nb\n[new page]\r\n\nc"
  expect outline(text) == ["1 verse 0 a", "3 verse 0 b", "6 verse 0 c"]
  expect read_lines("", text).map(line => Int(line.page_marks)) == [0, 1, 2]
}

test "with anything else on its row, or spelled another way, a page mark is a line" {
  row = each(
    "[new page] again",
    "a [new page]",
    "[NEW PAGE]",
    "[New page]",
    "[new  page]",
    "[ new page ]",
    "[new page",
    "[new page][new page]",
    "\\[new page]",
  )

  expect read_lines("", row).map(line => (line.kind, line.words)) == [(:verse, read_words(row))]
}

test "a title, a heading, an epigraph or a step may read as a page mark does" {
  expect outline("# [new page]\n~ [new page]\n*[new page]*\n> [new page]", title: "[new page]") == [
    "0 title 0 [new page]",
    "1 section 0 [new page]",
    "2 epigraph 0 [new page]",
    "3 verse 0 [new page]",
    "4 step 0 [new page]",
  ]
}

test "a page mark parts no step or direction from its verse" {
  expect kinds("a\n[new page]\n> b") == "verse step"
  expect kinds("a\n[new page]\n~ b\n[new page]\n[new page]\nc") == "verse direction verse"
  expect kinds("a\n~ b\n[new page]\n\nc") == "verse epigraph verse"
}

test "an empty poem has no lines" {
  expect outline(each("", "\n\n", "  \n\t"), title: " ").is_empty()
}

test "numbers skip headings and blank rows, and count steps only if asked" {
  lines = read_lines("Title", "a\n> b\n\n# II\nc")
  expect line_numbers(lines, false) == [0, 1, 1, 1, 2]
  expect line_numbers(lines, true) == [0, 1, 2, 2, 3]
}

test "a row with only a direction mark or a soft hyphen is a stanza break" {
  unseen = each("\u{200e}", " \u{200f} ", "\u{ad}", "\u{202a}\u{202c}", "\u{2800}")
  expect outline("a\n{unseen}\nb") == ["1 verse 0 a", "3 verse 0 b"]
}

// A private or unassigned character may be printed too, if only as a box.
test "any character in Unicode that's printed makes its row a line" {
  for code in 0..0x110000 {
    char = Char.of(u32(code)) else continue
    is_printed = unicode.is_printable(char) or unicode.category(char) is :private_use | :unassigned
    if not is_printed or unicode.is_default_ignorable(char) or char is ' ' | '\u{2800}' { continue }
    expect (code, read_lines("", "\u{200e} {char}").size) == (code, 1)
  }
}
