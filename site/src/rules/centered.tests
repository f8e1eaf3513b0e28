import ./typewriter { long_line, text_in, typewriter, words_on }

// Each row's distance from the top edge, in tenths of a millimeter, and its words.
fn layout(rows: [CenteredRow]) -> List<Text> {
  rows.map(row => "{row.top / 100}: {text_in(row.segment)}")
}

// The margins are 15 and 80 mm from the top. A row takes 6.35 mm, or 5.08 in the notice.
test "the notice ends at the bottom margin, and keeps its blank rows" {
  expect layout(notice_rows("one\n\u{200e}\n\ntwo\n", typewriter())) == ["596: one", "749: two"]
}

test "a dedication is in the middle, and its long rows turn" {
  rows = dedication_rows("> for\n  {long_line}", typewriter())
  expect layout(rows) == ["379: > for", "443: the quick brown fox jumps over", "506: the dog"]
  expect rows.map(row => row.segment.x / 100) == [321, 4, 296]
}

// The title's row takes 10.8 mm, and each of the others 5.7.
test "a part's title and epigraph are in the middle together, a blank row apart" {
  title = read_words("Tides")
  expect layout(part_rows(title, each("", "\n \n"), typewriter())) == ["421: Tides"]
  rows = part_rows(title, "ebb\n\nflow", typewriter())
  expect layout(rows) == ["306: Tides", "471: ebb", "586: flow"]
  expect rows.map(row => row.source) == [0, 1, 3]
}

test "a text in which nothing shows has no rows" {
  text = each("", " \n\n\t", "\u{200e}\n\u{2800}")
  expect notice_rows(text, typewriter()).is_empty()
  expect dedication_rows(text, typewriter()).is_empty()
}

test "the type shrinks only if the page is too short for it" {
  sizes = [10, 11].map(count => dedication_rows("a\n".repeat(count), typewriter())[0].font.em)
  expect sizes == [4233, 3819]
}

test "any text fits between the margins, with all its words in order" (
  typed: List<Text>,
  design: Design,
) {
  text = typed.join("\n").repeat(each(1, 20))
  rows = if each(true, false) { notice_rows(text, design) } else { dedication_rows(text, design) }
  var above = design.top * millimeter
  for row in rows {
    expect row.top >= above and row.segment.x >= 0
    expect row.segment.x + row.segment.width <= design.measure()
    above = row.top + row.height
  }

  expect above <= design.page_height() - design.bottom * millimeter
  expect rows.flat_map(row => words_on(row.segment))
    == text.lines().filter(row => shows_anything(row)).flat_map(row => read_words(row))
}

// The title's rows take 11.2 mm, the author's 6.1, and the gap between them 12.7.
test "the title hangs from a quarter of the way down, with a rule between it and the author" {
  page = title_page("Salt and Other Weather", "Ann Lee", typewriter())
  expect layout(page.title + page.author) == ["250: Salt and", "361: Other Weather", "600: Ann Lee"]
  expect (page.title + page.author).map(row => row.baseline / 100) == [361, 473, 661]
  expect page.rule / 100 == 558
}

test "a title that's left empty takes no room" {
  page = title_page("", "Ann Lee", typewriter())
  expect page.title.is_empty()
    and layout(page.author) == ["376: Ann Lee"]
    and page.rule / 100 == 334
}

test "any title and author fit their page, with all their words" (
  title: List<Text>,
  author: Text,
  design: Design,
) {
  page = title_page(title.join(" "), author, design)
  foot = page.author.last()?.baseline else page.rule + design.em()
  expect foot <= design.page_height() - design.bottom * millimeter
  for (rows, typed) in [(page.title, title.join(" ")), (page.author, author)] {
    expect rows.flat_map(row => words_on(row.segment)) == read_words(typed)
  }
}
