// A `~` line directly under verse, on the pages of the design as it comes, which hold 30 rows.
import test_tabs
import ./helpers { grid, lines, notes, open_rows }

with test_tabs

const date = "~ May 1999"

test "a date stays under its stanza when the next section goes over the page" {
  tab = open_rows(lines(1, 12) + ["{date}{each("\n", "")}", "# II"] + lines(13, 30))
  expect grid(tab, 4) == ["A", ""] + lines(1, 12) + ["May 1999"]
  expect grid(tab, 5) == ["II"] + lines(13, 30) and notes(tab).is_empty()
}

test "with a blank row above it, it goes over with what's under it" {
  tab = open_rows(lines(1, 12) + ["", date, "", "# II"] + lines(13, 30))
  expect grid(tab, 4) == ["A", ""] + lines(1, 12)
  expect grid(tab, 5) == ["May 1999", "", "II"] + lines(13, 30)
}

test "a date may be on a page's last row" {
  tab = open_rows(lines(1, 27) + [date, ""] + lines(28, 31))
  expect grid(tab, 4) == ["A", ""] + lines(1, 27) + ["May 1999"]
  expect grid(tab, 5) == lines(28, 31) and notes(tab).is_empty()
}

test "a date that has no room goes over, and takes no line with it" {
  tab = open_rows(lines(1, 28) + [date, ""] + lines(29, 32))
  expect grid(tab, 4) == ["A", ""] + lines(1, 28)
  expect grid(tab, 5) == ["May 1999", ""] + lines(29, 32)
}
