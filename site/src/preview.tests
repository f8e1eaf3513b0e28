import test_tabs { css, wait }
import ./helpers { on_page, open_collection, open_pages, open_poems, rows_on }
import ./rules/typewriter { long_line, made_up, stanzas_sized }

with test_tabs

test "the pages turn from the title to the end" {
  tab = open_poems(["a", stanzas_sized([6, 6])])
  expect open_pages(tab) == "Pages 4–5 of 7"
  expect rows_on(tab, 4) == ["A", "a"] and rows_on(tab, 5).is_empty()
  tab.click("Next pages")
  expect rows_on(tab, 6) == ["B", "line 1", "line 2", "line 3", "line 4", "line 5", "line 6"]
  expect rows_on(tab, 7) == ["line 7", "line 8", "line 9", "line 10", "line 11", "line 12"]
  expect tab.texts(css(".spread .folio")) == ["6", "7"] and tab.is_disabled("Next pages")
  expect tab.count(css(".continuation")) == 0
  for _ in 0..2 { tab.click("Previous pages") }
  expect tab.texts(on_page(3, "text")) == ["Contents", "A", "4", "B", "6"]
  tab.click("Previous pages")
  expect open_pages(tab) == "Page 1 of 7" and rows_on(tab, 1) == ["Trials"]
  expect tab.is_disabled("Previous pages")
}

test "a split stanza is marked on both pages" {
  tab = open_poems([stanzas_sized([12])])
  expect tab.texts(on_page(4, ".continuation")) == ["[stanza continues]"]
  expect tab.texts(on_page(5, ".continuation")) == ["[stanza continued]"]
}

test "a wrap has an arrow, and neither it nor a step moves the numbers" {
  tab = open_poems(["{long_line}\ntwo\n> a step\nthree\nfour\n{long_line}"])
  expect tab.texts(on_page(4, ".wrap-arrow + .words")) == ["the dog", "the dog"]
  expect tab.texts(on_page(4, ".line-number")) == ["5"]
  expect tab.texts(on_page(4, ".line-number + .words")) == ["the quick brown fox jumps over"]
}

test "the browser draws each row where a ruler says it should be" {
  tab = open_poems(["", "down\n> stairs\n\n  in\n{long_line}"])
  page = tab.bounding_box(on_page(5, ""))
  scale = 97.0 / page.width
  expect (page.height * scale - 100.0).abs() < 0.3

  // These are in millimeters, from the page's left edge and from the top of the first line.
  expected = [(10.0, 0.0), (22.7, 6.35), (14.23, 19.05), (10.0, 25.4), (18.47, 31.75)]
  boxes = tab.bounding_boxes(on_page(5, ".words"))
  expect boxes.size == 1 + expected.size
  for at, box in boxes[1..] {
    expect ((box.x - page.x) * scale - expected[at].0).abs() < 0.3
    expect ((box.y - boxes[1].y) * scale - expected[at].1).abs() < 0.3
  }

  expect (boxes[4].width * scale - 76.2).abs() < 0.3
}

test "italics follow on from their neighbors, and a squeezed word stays between the margins" {
  tab = open_poems(["ab *cde* f\n{"o".repeat(60)}"])
  page = tab.bounding_box(on_page(4, ""))
  scale = 97.0 / page.width

  // Each run's left edge, its right edge, and the middle of its row. The verse is on the third.
  expected = [(10.0, 17.62, 30.9), (17.62, 27.78, 30.9), (27.78, 30.32, 30.9), (10.0, 87.0, 37.2)]
  boxes = tab.bounding_boxes(on_page(4, ".set-verse tspan"))
  expect boxes.size == expected.size
  for at, box in boxes {
    (left, right, middle) = expected[at]
    expect ((box.x - page.x) * scale - left).abs() < 0.3
    expect ((box.x + box.width - page.x) * scale - right).abs() < 0.3
    expect ((box.y + box.height / 2.0 - page.y) * scale - middle).abs() < 0.3
  }
}

test "a click on a wrap marks its whole line, and puts the caret there" {
  tab = open_poems(["a\nb", "c\n{long_line}\nd"])
  tab.click(on_page(5, ".wrap .words"))
  expect tab.texts(css(".marked .words")) == ["the quick brown fox jumps over", "the dog"]
  tab.press("s")
  expect tab.value("Verse") == "c\n{long_line}s\nd"
}

test "a click on a part's epigraph or title leads to that field" {
  tab = open_collection(made_up([(:poem, "A", "a"), (:part, "Tides", "one\n\n{long_line}\nend")]))
  tab.click(css(".spread .words", text: "the dog"))
  expect tab.texts(css(".marked .words")) == ["the quick brown fox jumps over", "the dog"]
  tab.press("s")
  expect tab.value("Epigraph") == "one\n\n{long_line}s\nend"
  tab.click(css(".spread .words", text: "Tides"))
  expect tab.is_focused("Part title") and tab.count(css(".wrap, .wrapped, .gutter")) == 0
}

test "the thumbnails show where the wraps are, and turn the pages" {
  tab = open_poems(["a", "b", "{long_line}\n{long_line}"])
  expect tab.count(css(".thumbnail")) == 4 and tab.count(css(".thumbnail .wrapped")) == 1
  strokes = tab.attribute(css("[aria-label='Turn to page 6'] .wrapped"), "d")
  expect strokes?.count("M") == 2
  tab.click("Turn to page 6")
  expect open_pages(tab) == "Page 6 of 6"
  expect tab.attribute("Turn to page 6", "aria-current") == "true"
}

test "the pages turn by the arrow keys, and can be enlarged" {
  tab = open_poems(["a"])
  tab.press_in(css(".zoomable-frame"), "left")
  wait(1s)
  expect open_pages(tab) == "Pages 2–3 of 4"
  before = tab.bounding_box(css(".spread")).width
  tab.click("Zoom in")
  wait(1s)
  expect (tab.bounding_box(css(".spread")).width - 2.0 * before).abs() < 1.0
}
