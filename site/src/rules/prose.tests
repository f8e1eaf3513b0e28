import ./design { PageSide }
import ./length { whole }
import ./typewriter { Few, typewriter }

// Each of its words fills a row of the typewriter's page.
fn paragraph(rows: Size) -> Text { "abcdefghijklmnopqrst ".repeat(rows) + "\n" }

// A page that holds that many rows, of 20 characters or more.
fn with_depth(depth: Int) -> Design {
  height = PageSide.of(whole(max(90, 71 + depth * 127 / 10))) else panic("it's a small depth")
  top = if depth == 2 { 25 } else { 35 }
  design = Design { ..typewriter(110), height, top, bottom: 35, size: 18, spacing: 200 }
  expect design.depth() == depth
  design
}

// A letter for each row of each paragraph, T for the title's, and a dot for a blank row.
fn pages(title: Str, text: Str, design: Design = typewriter()) -> List<Text> {
  prose = set_prose(Entry { id: 1, title, text }, design)
  var drawn: List<Text> = List.filled(prose.page_count(), "")
  var letter = 0, source = title_source
  for placed in prose.rows {
    if placed.row.source != source { (letter, source) = (letter + 1, placed.row.source) }
    edit page = drawn[placed.at.page]
    page.add(".".repeat(placed.at.row - page.size) + letter_of(letter))
  }

  drawn
}

fn letter_of(count: Int) -> Text {
  if count == 0 { "T" } else { "{Char(u8(97 + (count - 1) % 26))}" }
}

test "a paragraph is split as low as it can be, with two rows or more on each page" {
  expect pages("T", paragraph(8)) == ["T.aaaaaaaa"]
  expect pages("T", paragraph(9)) == ["T.aaaaaaa", "aa"]
  expect pages("T", paragraph(10)) == ["T.aaaaaaaa", "aa"]
  expect pages("", paragraph(21)) == ["aaaaaaaaaa", "aaaaaaaaa", "aa"]
  expect pages("", paragraph(9) + paragraph(4)) == ["aaaaaaaaa", "bbbb"]
  expect pages("", paragraph(8) + paragraph(4)) == ["aaaaaaaabb", "bb"]
  expect pages("", paragraph(8) + paragraph(3)) == ["aaaaaaaa", "bbb"]
  expect pages("", paragraph(9) + "b\nc") == ["aaaaaaaaab", "c"]
}

test "blank rows are kept, except at a page turn" {
  expect pages("T", "\na\n\u{200e}\n \nb\n\n\n") == ["T..a..b"]
  expect pages("", "\n\na") == ["..a"]
  expect pages("", "a" + "\n".repeat(each(10, 11, 40)) + "b") == ["a", "b"]
  expect pages("", "\n".repeat(10) + "a") == ["a"]
}

test "an empty piece has one page" { expect pages("", each("", "\n \n")) == [""] }

test "a page of one or two rows is simply filled" {
  expect pages("T", paragraph(3), with_depth(1)) == ["T", "a", "a", "a"]
  expect pages("", "a\n" + paragraph(4), with_depth(2)) == ["ab", "bb", "b"]
}

// This works a paragraph at a time, and tries each turn from the foot of the page upward.
fn slow_pages(paragraphs: [(Int, Int)], is_titled: Bool, depth: Int) -> List<Text> {
  var drawn: List<Text> = [if is_titled { "T" } else { "" }]
  for at, (blanks, rows) in paragraphs {
    var gap = blanks + (if is_titled and at == 0 { 1 } else { 0 }), left = rows
    while left > 0 {
      edit page = drawn[drawn.size - 1]
      var taken = max(0, min(left, depth - page.size - gap))
      while depth >= 3 and 0 < taken < left and (taken == 1 or left - taken == 1) { taken -= 1 }
      if taken > 0 { page.add(".".repeat(gap) + letter_of(at + 1).repeat(taken)) }
      (left, gap) = (left - taken, 0)
      if left > 0 and not page.is_empty() { drawn.push("") }
    }
  }

  drawn
}

type Rows = Int where 1 <= it <= 9
type Depth = Int where 1 <= it <= 8

test "the pages turn where a slow model turns them" (
  paragraphs: List<(Few, Rows)>,
  is_titled: Bool,
  depth: Depth,
) {
  text = paragraphs.map(((blanks, rows)) => "\n".repeat(blanks) + paragraph(rows)).join("")
  sizes = paragraphs.map(((blanks, rows)) => (Int(blanks), Int(rows)))
  expect pages(if is_titled { "T" } else { "" }, text, with_depth(depth))
    == slow_pages(sizes, is_titled, depth)
}

test "any text at all can be set as prose" (title: Text, rows: List<Text>, design: Design) {
  prose = set_prose(Entry { id: 1, title, text: rows.join("\n") }, design)
  expect prose.page_count() <= max(1, prose.rows.size)
}
