// Whole books in the usual design, which has 30 rows to a page and 28 to a page of contents.
import test_tabs { BrowserTab, css, open_tab }
import ./helpers {
  entry_named, notes, open_collection, open_entry, open_file, paste_over, printed_on, sheets,
}
import ./rules/collection { Collection, Form }
import ./rules/design { Design }
import ./rules/typewriter { made_up, stanzas_sized }

with test_tabs

// Three of these fill a row.
fn wide_words(count: Int) -> Text { "mmmmmmmmmm ".repeat(count).trim() }

fn open_book(entries: [(Form, Str, Text)]) -> BrowserTab {
  open_collection(made_up(entries, design: Design {}))
}

fn open_tides() -> BrowserTab {
  open_book([
    (:part, "Tides", ""),
    (:poem, "A", "a"),
    (:poem, "B", "b"),
    (:part, "Land", ""),
    (:poem, "C", stanzas_sized([20, 20])),
    (:poem, "D", "d"),
    (:prose, "Notes", "With thanks."),
  ])
}

fn blanks(pages: [Text]) -> List<Int> {
  List.filled_by(pages.size, folio => folio).filter(folio => folio > 0 and pages[folio].is_empty())
}

test "parts are on right pages, and the contents give each entry's first page" {
  tab = open_tides()
  pages = sheets(tab)
  expect pages[3] == "Contents Tides 5 A 7 B 8 Land 9 C 10 D 12 Notes 13"
  expect pages.size - 1 == 13 and blanks(pages) == [2, 4, 6]
  expect (pages[5], pages[9], pages[13]) == ("Tides", "Land", "Notes With thanks. 13")
  expect notes(tab) == [
    "Page 4: Left blank, so that Tides is on a right page.",
    "Page 6: Left blank, as the back of Tides.",
  ]

  open_entry(tab, "Land")
  tab.type("Part title", "")
  untitled = sheets(tab)
  expect untitled[9] == "Part 2" and untitled[3].contains("B 8 Part 2 9 C 10")
}

test "a notice moves nothing, a dedication takes a leaf, and both are kept and saved" {
  set_time_limit(120s)
  tab = open_tides()
  before = sheets(tab)
  tab.click("Design")
  tab.type("Copyright notice", "© 2027 Ann Reed\nFirst published 2027")
  noticed = sheets(tab)
  expect noticed[2] == "© 2027 Ann Reed First published 2027" and noticed[3..] == before[3..]

  tab.type("Dedication", "for *M.*")
  expect tab.texts(css(".spread [aria-label='Page 3'] .italic")) == ["M."]
  pages = sheets(tab)
  expect pages[3] == "for M." and pages.size - 1 == 15 and blanks(pages) == [4, 6, 8]
  expect pages[5] == "Contents Tides 7 A 9 B 10 Land 11 C 12 D 14 Notes 15"
  tab.reload()
  expect sheets(tab) == pages

  tab.click("File")
  tab.click("Save a copy of the book")
  expect sheets(open_file(tab.downloads()[0].body)) == pages
}

// The size of each row's type on a printed page, in points.
fn sizes_on(tab: BrowserTab, folio: Int) -> List<Text> {
  List.filled_by(tab.count(printed_on(folio, ".words")), at => {
    tab.attribute(printed_on(folio, ".words:nth-of-type({at + 1})"), "font-size")
      else panic("it has one")
  })
}

fn print_front(title: Str, dedication_rows: Size) -> BrowserTab {
  book = made_up([(:poem, "A", "a")], design: Design {})
  dedication = "a\n".repeat(dedication_rows)
  tab = open_collection(Collection { ..book, title, author: "Ann Lee", dedication })
  tab.set_printing(true)
  tab
}

test "a title page and a dedication that fit are in their usual type" {
  tab = print_front("Salt", 30)
  expect sizes_on(tab, 1) == ["24.20", "13.20"]
  expect sizes_on(tab, 3).join(" ") == "11.00 ".repeat(30).trim()
}

test "a title page or a dedication that wouldn't fit is set smaller" {
  tab = print_front(wide_words(14), 31)
  expect sizes_on(tab, 1).join(" ") == "17.77 ".repeat(14) + "9.69"
  expect sizes_on(tab, 3).join(" ") == "10.45 ".repeat(31).trim()
}

test "an untitled poem is listed by its first line of verse, and not by a heading or an epigraph" {
  tab = open_book([(:poem, "", "~ for Ann\n# I"), (:poem, "", "# I\n> down\nnext")])
  expect sheets(tab)[3] == "Contents Untitled 4 ‘down’ 5"
}

test "one note says what a multiple added, and what must go to reach the one below" {
  tab = open_tides()
  tab.click("Design")
  tab.type("Pages in multiples of", "8")
  pages = sheets(tab)
  expect pages.size - 1 == 16 and blanks(pages) == [2, 4, 6, 14, 15, 16]
  expect notes(tab)[2..]
    == ["Page 14: 3 blank pages were added at the end. 5 pages must go to reach 8."]
  tab.type("Pages in multiples of", "16")
  expect notes(tab)[2..] == ["Page 14: 3 blank pages were added at the end."]

  tab.type("Pages in multiples of", "4")
  tab.click("Poems")
  open_entry(tab, "Notes")
  tab.click("Remove this prose")
  expect sheets(tab).size - 1 == 12 and notes(tab).size == 2
}

test "moving or removing a part leaves its poems in place" {
  tab = open_tides()
  tab.drag(entry_named("Land"), entry_named("B"))
  moved = sheets(tab)
  expect moved[3] == "Contents Tides 5 A 7 Land 9 B 11 C 12 D 14 Notes 15"
  expect blanks(moved) == [2, 4, 6, 8, 10]

  tab.click("Remove this part")
  removed = sheets(tab)
  expect removed[3] == "Contents Tides 5 A 7 B 8 C 10 D 12 Notes 13"
  expect blanks(removed) == [2, 4, 6, 9]
  expect notes(tab).last() == "Page 9: Left blank, so that C is on one spread."
}

// Where each row of a page begins, in points from the margin.
fn starts_on(tab: BrowserTab, folio: Int) -> List<Text> {
  List.filled_by(tab.count(printed_on(folio, ".words")), at => {
    tab.attribute(printed_on(folio, "> g:nth-child({at + 1}) text"), "x") else panic("it has one")
  })
}

test "a paragraph runs over a page with no row left alone, and no marks" {
  set_time_limit(120s)
  tab = open_book([(:poem, "A", "a"), (:prose, "Notes", wide_words(87))])
  expect tab.is_visible("Forced wraps 0") and tab.count(css(".wrapped")) == 0
  tab.set_printing(true)

  // The first row is the title.
  expect starts_on(tab, 5) == List.filled(1 + 27, "0.00") and starts_on(tab, 6) == ["0.00", "0.00"]
  expect tab.count(css(".wrap, .wrap-arrow, .line-number, .continuation")) == 0
  tab.set_printing(false)

  open_entry(tab, "Notes")
  paste_over(tab, wide_words(84))
  expect sheets(tab)[5..] == ["Notes {wide_words(84)} 5"]
  paste_over(tab, "{wide_words(81)}\n{wide_words(12)}")
  expect sheets(tab)[5..] == ["Notes {wide_words(81)} 5", "{wide_words(12)} 6"]
}

test "prose keeps its signs, indents a first row, and squeezes a word that's too wide" {
  long = "m".repeat(40)
  text = "# 1 first appeared in *Salt*\n> 2 and ~ 3 are new\n  {wide_words(6)}\n{long}"
  tab = open_book([(:prose, "Notes", text)])
  expect tab.is_visible("Forced wraps 0")
  expect notes(tab) == ["Page 4: A word of Notes is too wide for a row, so it’s squeezed."]
  tab.set_printing(true)
  expect tab.texts(printed_on(4, ".words"))[1..] == [
    "# 1 first appeared in Salt", "> 2 and ~ 3 are new", wide_words(2), wide_words(3),
    wide_words(1), long,
  ]

  expect tab.texts(printed_on(4, ".italic")) == ["Salt"]
  expect starts_on(tab, 4)[1..] == ["0.00", "0.00", "11.00", "0.00", "0.00", "0.00"]

  // The page is 129 mm wide, and its margins are 17.
  page = tab.bounding_box(printed_on(4, ""))
  word = tab.bounding_boxes(printed_on(4, ".words"))[6]
  expect ((word.x - page.x) * 129.0 / page.width - 17.0).abs() < 0.3
  expect (word.width * 129.0 / page.width - 95.0).abs() < 0.3
}

test "prose is in the contents only once it has a title" {
  set_time_limit(120s)
  var entries: List<(Form, Str, Text)> = List.filled(28, (:poem, "A", "a"))
  entries.push((:prose, "", "Thanks."))
  tab = open_book(entries)
  pages = sheets(tab)
  expect pages[3].starts_with("Contents A 4 A 5") and pages[3].ends_with("A 30 A 31")
  expect pages[4] == "A a 4" and pages[32..] == ["Thanks. 32"]

  open_entry(tab, "‘Thanks.’")
  tab.type("Prose title", "Notes")
  titled = sheets(tab)
  expect titled[3].starts_with("Contents A 5 A 6") and titled[4] == "Contents Notes 33"
  expect titled[5] == "A a 5" and titled[33..] == ["Notes Thanks. 33"]
}

// This is how a book was saved before it could have parts, prose, front pages or a multiple.
const older_book = `{"title":"Trials","author":"","design":{"width":129.0,"height":198.0,`
  + `"inner":17,"outer":17,"top":19,"bottom":24,"face":"times","size":11.0,"spacing":130,`
  + `"numbering":"fifth","counts_steps":false,"has_wrap_arrows":true},`
  + `"poems":[{"id":1,"title":"A","text":"a"},{"id":2,"title":"B","text":"VERSE"}]}`

test "an older book opens with the same pages, from a file or from the browser" {
  book = older_book.replace("VERSE", `b\n`.repeat(40))
  is_file = each(true, false)
  tab = if is_file { open_file(book.bytes) } else { open_tab("/") }
  if not is_file {
    tab.store(:unsent, "collection", book)
    tab.reload()
  }

  pages = sheets(tab)
  expect pages.size - 1 == 7 and blanks(pages) == [2, 5] and pages[3] == "Contents A 4 B 6"
  expect pages[4] == "A a 4" and pages[6].starts_with("B b") and pages[7].ends_with("b 7")
  tab.click("Design")
  expect tab.value("Copyright notice") == "" and tab.value("Dedication") == ""
}
