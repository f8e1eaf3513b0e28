// Where a row's words are drawn, when some of them are written from the right.
import test_tabs
import ./helpers { on_page, open_in_b_format }

with test_tabs

test "an italic Hebrew word stands to the right of the one after it" {
  tab = open_in_b_format(
    "She said *שמע* ישראל and went in\nShe said\nShe said ישראל\nShe said שמע ישראל"
  )
  expect tab.texts(on_page(4, ".italic")) == ["שמע"]
  word = tab.bounding_box(on_page(4, ".italic"))

  // The other rows are rulers. The word belongs between where the last two of them end.
  ends = tab.bounding_boxes(on_page(4, ".set-verse .words")).map(row => row.x + row.width)
  expect ends[2] < word.x + word.width / 2.0 < ends[3]
}

test "of three Hebrew or Arabic words the first is on the right, whichever is italic" {
  (first, second, third) = each(("אחת", "שתיים", "שלוש"), ("واحد", "اثنان", "ثلاثة"))
  tab = open_in_b_format(
    "*{first}* {second} {third}\n{first} *{second}* {third}\n{first} {second} *{third}*"
  )

  lefts = tab.bounding_boxes(on_page(4, ".italic")).map(word => word.x)
  expect lefts[0] > lefts[1] > lefts[2]
}
