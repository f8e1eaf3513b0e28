import test_tabs { css }
import ./helpers { on_page, open_pages, open_poems, rows_on }
import ./rules/typewriter { long_line, stanzas_sized }

with test_tabs

test "the sizes say which would wrap nothing, and choosing one sets the book again" {
  tab = open_poems(["{stanzas_sized([8])}{long_line}"])
  expect tab.texts(css("header option"))[..3]
    == ["Custom, 97 × 100 mm", "A format, 110 × 178 mm", "B format, 129 × 198 mm (no wraps)"]

  expect open_pages(tab) == "Pages 4–5 of 5"
  tab.type("Book size", "US trade, 152.4 × 228.6 mm (no wraps)")
  expect open_pages(tab) == "Page 4 of 4" and rows_on(tab, 4).has(long_line)
  page = tab.bounding_box(on_page(4, ""))
  expect (page.height / page.width - 1.5).abs() < 0.01
}

test "each number changes the room on the page, and is kept" {
  tab = open_poems(["a"])
  tab.click("Design")
  changes = [
    ("Width", "120.5", "10 rows of 100"),
    ("Height", "162", "20 rows of 100"),
    ("Inner", "20", "20 rows of 90"),
    ("Outer", "13", "20 rows of 87"),
    ("Top", "22", "18 rows of 87"),
    ("Bottom", "35", "16 rows of 87"),
    ("Size, in pt", "9", "22 rows of 87"),
    ("Spacing, in %", "120", "27 rows of 87"),
  ]

  for (field, value, room) in changes {
    tab.type(field, value)
    tab.press("enter")
    expect tab.texts(css(".room")) == ["Room for {room} mm"]
  }

  tab.reload()
  tab.click("Design")
  expect tab.value("Inner") == "20" and tab.value("Width") == "120.5"
}

test "the inner margin is the one at the spine" {
  tab = open_poems(["a", "a"])
  tab.click("Design")
  tab.type("Inner", "30")
  tab.press("enter")
  for (folio, margin) in [(4, 10.0), (5, 30.0)] {
    (page, line) =
      (tab.bounding_box(on_page(folio, "")), tab.bounding_box(on_page(folio, ".set-verse .words")))
    expect ((line.x - page.x) * 97.0 / page.width - margin).abs() < 0.3
  }
}

test "an impossible or missing width changes nothing" {
  tab = open_poems(["a"])
  tab.click("Design")
  for typed in ["12", "", "4000"] {
    tab.type("Width", typed)
    tab.press("tab")
    expect tab.texts(css(".room")) == ["Room for 10 rows of 77 mm"]
  }

  expect tab.is_visible("Width: enter 90 to 400, to one decimal place.")
  expect tab.value("Width") == "97"
}

test "the marks follow their settings" {
  tab = open_poems(["downward\n> b\n{long_line}\nc"])
  tab.click("Design")
  tab.type("Line numbers", "Every line")
  expect tab.texts(on_page(4, ".line-number")) == ["1", "2", "3"]
  tab.click("Count each step as a line")
  expect tab.texts(on_page(4, ".line-number")) == ["1", "2", "3", "4"]
    and tab.is_visible("A, line 3")
  tab.type("Line numbers", "None")
  tab.click("Print an arrow at each wrap")
  expect tab.count(css(".line-number, .wrap-arrow")) == 0
  expect tab.texts(css(".switches small")) == ["Arrows stay where a wrap could be mistaken."]
  tab.type("Typeface", "Times")
  expect rows_on(tab, 4).has(long_line)
}

test "typing the book's title turns to the title page" {
  tab = open_poems(["a"])
  tab.click("Design")
  tab.type("Book title", "Salt and Other Weather")
  tab.type("Author", "Ann Lee")
  expect rows_on(tab, 1) == ["Salt and", "Other Weather", "Ann Lee"]
}

test "a wrap's link leaves the design for the poem" {
  tab = open_poems(["a\n{long_line}\nb"])
  tab.click("Design")
  tab.click("A, line 2")
  tab.press("s")
  expect tab.value("Verse") == "a\n{long_line}s\nb"
}

test "a multiple adds blank pages to the preview and the printout, and is kept" {
  tab = open_poems(["a", "b"])
  tab.click("Design")
  expect tab.value("Pages in multiples of") == "1" and open_pages(tab) == "Pages 4–5 of 5"
  expect tab.texts(css(".design select option")).last_items(5) == ["1", "2", "4", "8", "16"]
  tab.type("Pages in multiples of", "4")
  tab.reload()
  tab.click("Page notes 1")
  tab.click(css(".notes button", text: "Page 6"))
  expect open_pages(tab) == "Pages 6–7 of 8" and tab.count(css(".spread text")) == 0
  tab.set_printing(true)
  expect tab.count(css(".printed")) == 8 and tab.texts(css(".printed .folio")) == ["4", "5"]
}

test "a notice and a dedication show as they're typed, with no number or mark, and are kept" {
  tab = open_poems(["a"])
  tab.click("Design")
  tab.type("Copyright notice", "© Ann\n{long_line}")
  expect open_pages(tab) == "Pages 2–3 of 4"
  tab.type("Dedication", "for *M.*\u{2028}again")
  expect tab.texts(on_page(2, "text")) == ["© Ann", "the quick brown fox jumps over the", "dog"]
  expect tab.texts(on_page(3, "text")) == ["for M.", "again"]
  expect tab.texts(css(".spread .italic")) == ["M."] and open_pages(tab) == "Pages 2–3 of 6"
  expect tab.count(css(".wrap, .wrap-arrow, .wrapped")) == 0 and tab.is_visible("Page notes 0")
  tab.reload()
  tab.click("Design")
  expect tab.value("Copyright notice") == "© Ann\n{long_line}"
  expect tab.value("Dedication") == "for *M.*\nagain"
}
