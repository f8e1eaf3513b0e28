import test_tabs { css, open_tab }
import ./helpers { on_page, open_in_b_format, open_pages, open_poems, rows_on }
import ./rules/typewriter { long_line, stanzas_sized }

with test_tabs

test "what's typed is set at once, and is still there after a reload" {
  tab = open_poems(["a"])
  typed = "~ for Ann\n\n  rain *again*\n> and   <b>more</b>\n"
  tab.type("Poem title", "Weather")
  tab.type("Verse", typed)
  expect rows_on(tab, 4) == ["Weather", "for Ann", "rain again", "and <b>more</b>"]
  expect tab.texts(on_page(4, ".italic")) == ["for Ann", "again"]
  tab.reload()
  expect tab.value("Verse") == typed and tab.value("Poem title") == "Weather"
}

test "the gutter numbers the poet's lines, and marks those that wrap" {
  tab = open_poems(["one\n> step\n\n{long_line}\nthree"])
  expect tab.attribute(css("#row-4"), "class") == "wrapped"
  expect tab.count(css(".gutter .wrapped")) == 1
  expect tab.texts(css(".gutter span")) == ["1", "", "2", "3"]
  row = tab.bounding_box(css(".code-line", text: "three"))
  expect (tab.bounding_box(css("#row-5")).y - row.y).abs() < 1.0
}

test "a row of Korean is printed and numbered in its stanza" {
  tab = open_in_b_format("one\n진달래꽃\ntwo")
  expect tab.count(on_page(4, ".stanza:has(.set-verse)")) == 1
  expect rows_on(tab, 4) == ["A", "one", "진달래꽃", "two"]
  expect tab.texts(css(".gutter span")) == ["1", "2", "3"]
}

test "the preview follows the caret" {
  tab = open_poems([stanzas_sized([6, 6, 6])])
  tab.press_in("Verse", "ctrl+end")
  expect open_pages(tab) == "Page 6 of 6"
  tab.press("ctrl+home")
  expect open_pages(tab) == "Pages 4–5 of 6"
}

test "an indent that's made with Tab is saved" {
  tab = open_poems(["a"])
  tab.press_in("Verse", "home")
  tab.press("tab")
  tab.reload()
  expect tab.value("Verse") == "  a"
}

test "the page warns for as long as what's typed isn't being kept" {
  warning = "This browser isn’t keeping your changes. To be safe, choose File and save a copy."
  tab = open_poems(["a"])
  tab.set_storage_full(true)
  tab.type("Verse", "b")
  expect tab.is_visible(warning) and tab.count(css(".alert button")) == 0
  tab.type("Verse", "c")
  expect tab.is_visible(warning)

  tab.click("File")
  tab.click("Save a copy of the book")
  expect tab.downloads()[0].text().contains(`"text":"c"`)

  tab.set_storage_full(false)
  tab.type("Poem title", "B")
  expect not tab.is_visible(warning)
  tab.reload()
  expect tab.value("Verse") == "c"
}

test "two tabs that edit one poem each see the other's work" {
  first = open_poems(["a"])
  second = open_tab("/")
  first.type("Verse", "from the first")
  second.type("Poem title", "From the second")
  expect second.value("Verse") == "from the first"
  expect rows_on(first, 4) == ["From the second", "from the first"]
}

test "the field is wide enough for a long line of capitals, so the caret stays on its letter" {
  tab = open_poems(["WOW ".repeat(20)])
  (field, letters) = (tab.bounding_box("Verse"), tab.bounding_box(css(".code-line span")))
  expect field.x + field.width > letters.x + letters.width
}
