// A `~` line inside a stanza, on the pages of the design as it comes, which hold 30 rows.
import test_tabs { css }
import ./helpers { lines, on_page, open_rows, rows_on }

with test_tabs

test "a stanza with a stage direction goes over the page whole" {
  typed = lines(1, 20) + [""] + lines(21, 25) + ["~ she turns away"] + lines(26, 30)
  tab = open_rows(typed)
  expect rows_on(tab, 4) == ["A"] + lines(1, 20)
  expect rows_on(tab, 5) == lines(21, 25) + ["she turns away"] + lines(26, 30)
  expect tab.texts(on_page(5, ".line-number")) == ["25", "30"]
  expect tab.texts(on_page(5, ".line-number + .words")) == ["line 25", "line 30"]
  expect tab.count(css(".continuation")) == 0

  // It looks like an epigraph.
  expect tab.texts(on_page(5, ".italic")) == ["she turns away"]
  expect tab.attribute(on_page(5, ".words:has(.italic)"), "font-size") == "9.90"
}

test "a heading in its place ends the stanza" {
  typed = lines(1, 20) + [""] + lines(21, 25) + ["# II"] + lines(26, 30)
  tab = open_rows(typed)
  expect rows_on(tab, 4) == ["A"] + lines(1, 25) and rows_on(tab, 5) == ["II"] + lines(26, 30)
  expect tab.count(css(".continuation")) == 0
}

test "a long stanza that's split at a stage direction is marked on both sides, and has a note" {
  tab = open_rows(lines(1, 28) + ["~ aside"] + lines(29, 38))
  expect tab.texts(on_page(4, ".stanza text")).last_items(2) == ["line 28", "[stanza continues]"]
  expect tab.texts(on_page(5, ".stanza text")).first_items(2) == ["[stanza continued]", "aside"]
  tab.click("Page notes 1")
  expect tab.texts(css(".notes span"))
    == ["A stanza of A is longer than a page, so it’s split after line 28."]
}
