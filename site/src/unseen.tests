// Characters that don't show, in a title or beside a page mark.
import test_tabs
import ./helpers { grid, lines, notes, open_collection, open_rows, sheets }
import ./rules/collection { Collection, Form }
import ./rules/design { Design }
import ./rules/typewriter { made_up }

with test_tabs

const direction_mark = "\u{200e}"

test "a title that has only a direction mark is no title" {
  entries: List<(Form, Str, Text)> = [
    (:poem, direction_mark, "one\ntwo"),
    (:part, direction_mark, ""),
    (:prose, direction_mark, "words"),
  ]

  tab = open_collection(made_up(entries, design: Design {}))
  expect sheets(tab)[3..] == ["Contents ‘one’ 4 Part 1 5", "one two 4", "Part 1", "", "words 7"]
  expect grid(tab, 4) == ["one", "two"]
}

test "a page mark with a direction mark after it turns the page" {
  tab = open_rows(lines(1, 4) + ["", "[new page]{direction_mark}"] + lines(5, 8))
  expect grid(tab, 4) == ["A", ""] + lines(1, 4) and grid(tab, 5) == lines(5, 8)
  expect notes(tab) == ["Page 4: This page of A was turned by hand."]
}

test "a book whose title has only a direction mark is saved as an untitled one" {
  tab = open_collection(Collection { ..made_up([]), title: direction_mark })
  tab.click("File")
  tab.click("Save a copy of the book")
  expect tab.downloads().map(file => file.name) == ["Untitled book.json"]
}
