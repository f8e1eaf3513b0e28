// A line whose first word doesn't fit where it should begin, in each place that shows the line.
import test_tabs { BrowserTab, css }
import ./helpers { on_page, open_in_b_format, open_poems, rows_on }

with test_tabs

const filament = "It launch’d forth filament, filament, filament, out of itself,"

// Where a row begins and ends, in millimeters from the left margin.
fn edges(tab: BrowserTab, row: Str) -> (Text, Text) {
  (x, width) = (millimeters(tab, row, "x"), millimeters(tab, row, "textLength"))
  (x.to_fixed(1), (x + width).to_fixed(1))
}

fn millimeters(tab: BrowserTab, row: Str, attribute: Str) -> F64 {
  points = tab.attribute(css(".spread .words text", text: row), attribute)?.to_float()
  (points else panic("the row has no such length")) * 25.4 / 72.0
}

// These rows, and no others, are red and behind an arrow, and as many are red in the thumbnails.
fn expect_wraps(tab: BrowserTab, rows: [Text]) {
  expect tab.texts(on_page(4, ".wrap .words")) == rows
  expect tab.texts(on_page(4, ".wrap-arrow + .words")) == rows
  red = css(".thumbnail .wrapped")
  if rows.is_empty() {
    expect tab.count(red) == 0
  } else {
    expect tab.attribute(red, "d")?.count("M") == rows.size
  }

  tab.set_printing(true)
  expect tab.texts(css(".printed .wrap-arrow + .words")) == rows
  tab.set_printing(false)
}

// Each entry of Forced wraps gives its link, any flags, and then its cure.
fn listed(tab: BrowserTab) -> List<Text> { tab.texts(css(".wraps :is(.line-link, .badge, .cure)")) }

test "a step with no room moves left, and only its other words wrap" {
  tab = open_in_b_format("{filament}\n> unreeling them")
  expect rows_on(tab, 4) == ["A", filament, "unreeling", "them"]
  expect edges(tab, "unreeling").1 == "95.0" and edges(tab, "them").0 == "7.8"
  expect listed(tab) == ["A, line 1, step", "Moved left to fit", "149 mm"]
  expect tab.texts(css(".excerpt")) == ["unreeling them"] and tab.count(css(".excerpt svg")) == 1
  expect_wraps(tab, ["them"])
}

test "the same words as one line wrap, and aren't said to have moved" {
  tab = open_in_b_format("{filament} unreeling them")
  expect rows_on(tab, 4) == ["A", filament, "unreeling them"]
  expect listed(tab) == ["A, line 1", "149 mm"]
  expect_wraps(tab, ["unreeling them"])
}

test "one deeply indented word moves left, and is still marked, listed, linked and cured" {
  tab = open_in_b_format("one short line\n{" ".repeat(46)}falling\nend")
  expect rows_on(tab, 4) == ["A", "one short line", "falling", "end"]
  expect_wraps(tab, [])
  expect edges(tab, "falling").1 == "95.0"
  expect listed(tab) == ["A, line 2", "Moved left to fit", "134 mm"]
  expect tab.texts(css(".excerpt")) == ["falling"] and tab.count(css(".excerpt svg")) == 0
  expect tab.texts(css(".gutter .wrapped")) == ["2"]
  tab.click("A, line 2")
  expect tab.texts(css(".marked .words")) == ["falling"] and tab.is_focused("Verse")
  tab.click("Widen to 134 mm for A, line 2")
  expect edges(tab, "falling").0 == "89.2"
  expect listed(tab).is_empty() and tab.count(css(".gutter .wrapped")) == 0
}

test "a step after a moved step moves too" {
  tab = open_poems(["the quick brown fox jumps over\n> it\n> twice"])
  expect rows_on(tab, 4) == ["A", "the quick brown fox jumps over", "it", "twice"]
  expect_wraps(tab, [])
  expect edges(tab, "it").0 == "71.9" and edges(tab, "twice").0 == "64.3"
  (link, flag) = ("A, line 1, step", "Moved left to fit")
  expect listed(tab) == [link, flag, "104 mm", link, flag, "120 mm"]
}

test "a squeezed first word is no wrap, and has moved only if it was indented" {
  word = "o".repeat(34)
  tab = open_poems(["a\n{word}"])
  expect_wraps(tab, [])
  expect edges(tab, word) == ("0.0", "77.0")
  expect listed(tab) == ["A, line 2", "A word is squeezed to fit", "107 mm"]
  expect tab.texts(css(".gutter .wrapped")) == ["2"]
  tab.type("Verse", "a\n  {word}")
  expect edges(tab, word) == ("0.0", "77.0")
  expect listed(tab) == ["A, line 2", "Moved left to fit", "A word is squeezed to fit", "111 mm"]
}

test "a step whose first word fits stays where it is" {
  tab = open_poems(["the quick brown fox jumps\n> over it"])
  expect edges(tab, "over").0 == "66.0" and edges(tab, "it").0 == "8.5"
  expect listed(tab) == ["A, line 1, step", "104 mm"]
  expect_wraps(tab, ["it"])
}
