// Pages that are turned by hand, in the usual design, which has 30 rows to a page.
import test_tabs { BrowserTab, css }
import ./helpers {
  grid, lines, notes, on_page, open_collection, open_entry, open_file, open_in_b_format, open_pages,
  open_rows, paste_over, rows_on, sheets,
}
import ./rules/collection { Collection }
import ./rules/design { Design }
import ./rules/typewriter { made_up }

with test_tabs

const mark = "[new page]"
const turned_on_4 = "Page 4: This page of A was turned by hand."

fn continuations(tab: BrowserTab, folio: Int) -> List<Text> {
  tab.texts(on_page(folio, ".continuation"))
}

test "a mark between stanzas turns the page there, however it's typed" {
  set_time_limit(120s)
  (first, rest) = (lines(1, 14), lines(15, 26) + [""] + lines(27, 28))
  tab = open_rows(first + [""] + rest)
  expect rows_on(tab, 5) == lines(27, 28)

  for between in ["\n{mark}", "{mark}\n", "\n  {mark} ", "\n{mark}\n{mark}"] {
    paste_over(tab, (first + [between] + rest).join("\n"))
    expect grid(tab, 4) == ["A", ""] + first and grid(tab, 5) == rest
    expect tab.count(css(".continuation")) == 0 and notes(tab) == [turned_on_4]
  }
}

test "a reload, a saved file and the printed sheets all have the turn" {
  set_time_limit(120s)
  tab = open_in_b_format("")
  paste_over(tab, (lines(1, 14) + ["", mark] + lines(15, 26) + [""] + lines(27, 28)).join("\n"))
  pages = sheets(tab)
  expect pages.size - 1 == 5
  expect pages[4].starts_with("A line 1 ") and pages[4].ends_with("line 14 4")
  expect pages[5].starts_with("15 line 15 ") and pages[5].ends_with("line 28 5")
  tab.reload()
  expect sheets(tab) == pages

  tab.click("File")
  tab.click("Save a copy of the book")
  expect sheets(open_file(tab.downloads()[0].body)) == pages
}

test "the spreads and the contents follow a mark, in and out" {
  set_time_limit(120s)
  plain = (lines(1, 4) + [""] + lines(5, 8)).join("\n")
  tab = open_collection(
    made_up([(:poem, "A", "a"), (:poem, "B", plain), (:poem, "C", "c")], design: Design {})
  )

  before = sheets(tab)
  expect before[3] == "Contents A 4 B 5 C 6"
  open_entry(tab, "B")
  tab.type("Verse", plain.replace("\n\n", "\n\n{mark}\n"))
  expect sheets(tab)[3..] == [
    "Contents A 4 B 6 C 8", "A a 4", "", "B line 1 line 2 line 3 line 4 6",
    "5 line 5 line 6 line 7 line 8 7", "C c 8",
  ]

  tab.type("Verse", plain)
  expect sheets(tab) == before
}

test "a mark in a long stanza moves its split, which has continuation marks" {
  tab = open_rows(lines(1, 40))
  expect rows_on(tab, 5) == lines(29, 40)
  paste_over(tab, (lines(1, 20) + [mark] + lines(21, 40)).join("\n"))
  expect grid(tab, 4) == ["A", ""] + lines(1, 20) and grid(tab, 5) == lines(21, 40)
  expect continuations(tab, 4) == ["[stanza continues]"]
  expect continuations(tab, 5) == ["[stanza continued]"]
  expect notes(tab) == [turned_on_4]
}

test "the pages after a mark fill as usual" {
  middle = lines(13, 24) + [""] + lines(25, 36)
  tab = open_rows(lines(1, 12) + ["", mark] + middle + [""] + lines(37, 48))
  expect grid(tab, 4) == ["A", ""] + lines(1, 12) and grid(tab, 5) == middle
  tab.click("Next pages")
  expect grid(tab, 6) == lines(37, 48) and open_pages(tab) == "Page 6 of 6"
  expect notes(tab) == [turned_on_4]
}

test "a mark where the page would have turned anyway makes one turn" {
  tab = open_rows(lines(1, 28) + [""] + lines(29, 32))
  before = sheets(tab)
  paste_over(tab, (lines(1, 28) + ["", mark] + lines(29, 32)).join("\n"))
  expect sheets(tab) == before and open_pages(tab) == "Pages 4–5 of 5"
  expect notes(tab) == [turned_on_4]
}

test "marks at a poem's two ends move nothing, and each says why" {
  tab = open_rows([mark] + lines(1, 4) + [mark])
  expect grid(tab, 4) == ["A", ""] + lines(1, 4) and open_pages(tab) == "Page 4 of 4"
  expect notes(tab) == [
    "Page 4: A [new page] in A makes no turn, since no line, heading or epigraph is above it.",
    "Page 4: A [new page] in A makes no turn, since no line, heading or epigraph is below it.",
  ]
}

test "a heading stays on its own side of a mark" {
  tab = open_rows(lines(1, 4) + ["", mark, "# II"] + lines(5, 8))
  expect grid(tab, 5) == ["II"] + lines(5, 8) and notes(tab) == [turned_on_4]
  paste_over(tab, (lines(1, 4) + ["", "# II", mark] + lines(5, 8)).join("\n"))
  expect grid(tab, 4) == ["A", ""] + lines(1, 4) + ["", "II"] and grid(tab, 5) == lines(5, 8)
  expect notes(tab) == [turned_on_4]
}

test "with other words, in capitals or in prose, a mark is ordinary text" {
  (verse, prose) = ("{mark} again\n[NEW PAGE]", "one\n{mark}\ntwo")
  tab = open_collection(made_up([(:poem, "A", verse), (:prose, "Notes", prose)], design: Design {}))
  expect sheets(tab)[4..] == ["A {mark} again [NEW PAGE] 4", "Notes one {mark} two 5"]
  expect tab.texts(css(".gutter span")) == ["1", "2"] and notes(tab).is_empty()
}

test "in titles, parts and front pages, a mark is ordinary text" {
  book = made_up([(:part, mark, "a\n{mark}\nb"), (:poem, mark, "c")], design: Design {})
  tab = open_collection(Collection { ..book, title: mark, notice: mark, dedication: mark })
  expect sheets(tab)[1..] == [
    mark,
    mark,
    mark,
    "",
    "Contents {mark} 7 {mark} 9",
    "",
    "{mark} a {mark} b",
    "",
    "{mark} c 9",
  ]
}

test "a stanza that fits a page stays whole at a mark, and its note says why" {
  tab = open_rows(lines(1, 15) + [mark] + lines(16, 28))
  expect grid(tab, 4) == ["A", ""] + lines(1, 28) and open_pages(tab) == "Page 4 of 4"
  why = "makes no turn, since a stanza that fits on a page is never split."
  expect notes(tab) == ["Page 4: A [new page] after line 15 of A {why}"]
}

test "a mark has no number beside it, and a click under it finds the right row" {
  tab = open_rows(["one", "", mark, "two", "three"])
  expect tab.texts(css(".gutter span")) == ["1", "2", "3"] and tab.texts(css("#row-4")) == ["2"]
  tab.click(on_page(5, ".set-verse:first-of-type"))
  tab.press("s")
  expect tab.value("Verse") == "one\n\n{mark}\ntwos\nthree"
}

test "the legend has the mark under verse, and not under prose" {
  tab = open_collection(made_up([(:poem, "A", "a"), (:prose, "Notes", "b")]))
  expect tab.texts(css(".legend div:last-child > *")) == [mark, "page turn"]
  open_entry(tab, "Notes")
  expect not tab.texts(css(".legend dt")).has(mark)
}
