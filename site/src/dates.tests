// A `~` line directly under verse, on the pages of the design as it comes, which hold 30 rows.
import test_tabs
import ./helpers { grid, lines, notes, on_page, open_rows }

with test_tabs

const date = "~ May 1999"

test "a date stays under its stanza when the next section goes over the page" {
  tab = open_rows(lines(1, 12) + ["{date}{each("\n", "")}", "# II"] + lines(13, 30))
  expect grid(tab, 4) == ["A", ""] + lines(1, 12) + ["May 1999"]
  expect grid(tab, 5) == ["II"] + lines(13, 30) and notes(tab).is_empty()
}

test "with a blank row above it, it goes over with what's under it" {
  tab = open_rows(lines(1, 12) + ["", date, "", "# II"] + lines(13, 30))
  expect grid(tab, 4) == ["A", ""] + lines(1, 12)
  expect grid(tab, 5) == ["May 1999", "", "II"] + lines(13, 30)
}

test "a date may be on a page's last row" {
  tab = open_rows(lines(1, 27) + [date, ""] + lines(28, 31))
  expect grid(tab, 4) == ["A", ""] + lines(1, 27) + ["May 1999"]
  expect grid(tab, 5) == lines(28, 31) and notes(tab).is_empty()
}

test "a date that has no room goes over, and takes no line with it" {
  tab = open_rows(lines(1, 28) + [date, ""] + lines(29, 32))
  expect grid(tab, 4) == ["A", ""] + lines(1, 28)
  expect grid(tab, 5) == ["May 1999", ""] + lines(29, 32)
}

test "a date stays under the end of a split stanza, and a heading under it goes over alone" {
  tab = open_rows(lines(1, 40) + [date, "# II"] + lines(41, 60))
  expect grid(tab, 4) == ["A", ""] + lines(1, 28) and grid(tab, 5) == lines(29, 40) + ["May 1999"]
  expect tab.texts(on_page(5, ".continuation")) == ["[stanza continued]"]
  tab.click("Next pages")
  expect grid(tab, 6) == ["II"] + lines(41, 60) and tab.count(on_page(6, ".continuation")) == 0
  expect notes(tab) == ["Page 4: A stanza of A is longer than a page, so it’s split after line 28."]
}

test "a `~` line under a blank row is no date, and stays with the heading under it" {
  tab = open_rows(lines(1, 24) + ["", "~ for Ann", "# II"] + lines(25, 28))
  expect grid(tab, 4) == ["A", ""] + lines(1, 24)
  expect grid(tab, 5) == ["for Ann", "II"] + lines(25, 28) and notes(tab).is_empty()
}

test "a page mark under a date leaves it with its stanza" {
  tab = open_rows(lines(1, 4) + [date, "[new page]", "# II"] + lines(5, 8))
  expect grid(tab, 4) == ["A", ""] + lines(1, 4) + ["May 1999"]
  expect grid(tab, 5) == ["II"] + lines(5, 8)
  expect notes(tab) == ["Page 4: This page of A was turned by hand."]
}
