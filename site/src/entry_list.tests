import test_tabs { css }
import ./helpers {
  entry_named, listed_entries, open_collection, open_entry, open_pages, open_poems, rows_on,
}
import ./rules/typewriter { long_line, made_up, stanzas_sized }

with test_tabs

test "choosing a poem opens it and its pages, and typing changes no other" {
  tab = open_poems(["a", "b", "c"])
  open_entry(tab, "C")
  expect tab.value("Verse") == "c" and open_pages(tab) == "Page 6 of 6"
  tab.type("Verse", "changed")
  open_entry(tab, "A")
  expect tab.value("Verse") == "a" and tab.value("Poem title") == "A"
}

test "a new poem comes after the open one, and goes by its first line until it has a title" {
  tab = open_poems(["a", "b"])
  tab.click("New poem")
  expect tab.is_focused("Poem title") and listed_entries(tab) == "A 4 Untitled 5 B 6"
  tab.type("Verse", "Hope is")
  expect listed_entries(tab) == "A 4 ‘Hope is’ 5 B 6"
}

test "moving a poem can save a blank page" {
  tab = open_poems(["a", stanzas_sized([6, 6])])
  expect listed_entries(tab) == "A 4 B 6"
  tab.drag(entry_named("A"), entry_named("B"))
  expect listed_entries(tab) == "B 4 A 6" and tab.value("Verse") == "a"
}

test "a removed poem can be brought back to its place" {
  tab = open_poems(["a", "b", "c"])
  open_entry(tab, "B")
  tab.click("Remove this poem")
  expect listed_entries(tab) == "A 4 C 5" and tab.value("Verse") == "c"
  tab.click("Undo")
  expect listed_entries(tab) == "A 4 B 5 C 6" and tab.value("Verse") == "b"
}

test "an emptied book says how to begin, and its next poem starts blank" {
  tab = open_poems(["a"])
  tab.click("Remove this poem")
  expect tab.has_text(css(".editor"), "no poems yet") and tab.is_disabled("Remove this poem")
  expect open_pages(tab) == "Page 1 of 1"
  tab.click("New poem")
  expect tab.value("Verse") == ""
  tab.click("Undo")
  expect listed_entries(tab) == "A 4 Untitled 5" and tab.value("Verse") == "a"
}

test "in a long book, the list and the thumbnails scroll to the open poem" {
  tab = open_poems(List.filled(60, "a") + [long_line])
  tab.click(css(".line-link"))
  for (box, item) in [(".entries", ".entry"), ("nav", ".thumbnail")] {
    expect tab.bounding_box(css("{item}[aria-current=true]")).overlaps(tab.bounding_box(css(box)))
  }
}

test "a new part comes after the open poem, is marked in the list, and is kept" {
  tab = open_poems(["a", "b"])
  tab.click("New part")
  expect tab.is_focused("Part title") and listed_entries(tab) == "A 4 Part 1 5 B 7"
  expect tab.texts(css(".entry .form")) == ["Part"]
  tab.type("Part title", "Tides")
  tab.type("Epigraph", "# ebb\n\nflow")
  tab.reload()
  expect listed_entries(tab) == "A 4 Tides 5 B 7" and rows_on(tab, 5) == ["Tides", "# ebb", "flow"]
}

test "a removed part leaves its poems, and comes back as a part" {
  tab = open_collection(made_up([(:part, "", "ebb"), (:poem, "A", "a"), (:part, "", "")]))
  expect listed_entries(tab) == "Part 1 5 A 7 Part 2 9"
  tab.click("Remove this part")
  expect listed_entries(tab) == "A 4 Part 1 5" and tab.is_visible("Removed Part 1.")
  tab.click("Undo")
  expect listed_entries(tab) == "Part 1 5 A 7 Part 2 9" and tab.value("Epigraph") == "ebb"
}
