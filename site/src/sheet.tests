// Reads printed pages with a ruler, to see that each mark is beside what it's about.
import test_tabs { BrowserTab, css }
import ./helpers { open_collection }
import ./rules/collection { Collection, Entry }
import ./rules/typewriter { collection_of, long_line, made_up, stanzas_sized, typewriter }

with test_tabs

fn print_poem(title: Str, text: Str) -> BrowserTab {
  design = Design { ..typewriter(), numbering: :each_line }
  tab = open_collection(Collection { design, entries: [Entry { id: 1, title, text }] })
  tab.set_printing(true)
  tab
}

// `row` is the one that its middle is in, from 0. The edges are in millimeters from the margin.
data Seen { text: Text, row: Int, left: F64, right: F64 }

// The margins are 10 mm at the side and 15 at the top, and each row takes 6.35.
fn seen_on(tab: BrowserTab, folio: Int, selector: Str) -> List<Seen> {
  sheet = ".printed [aria-label='Page {folio}']"
  page = tab.bounding_box(css(sheet))
  scale = 97.0 / page.width
  texts = tab.texts(css("{sheet} {selector}"))
  var seen = List<Seen>()
  for at, box in tab.bounding_boxes(css("{sheet} {selector}")) {
    row = (((box.y + box.height / 2.0 - page.y) * scale - 15.0) / 6.35).floor()
    left = (box.x - page.x) * scale - 10.0
    right = left + box.width * scale
    seen.push(Seen {
      text: texts[at],
      row: row.to_int() else panic("it's on the page"),
      left,
      right,
    })
  }

  seen
}

fn rows_seen(tab: BrowserTab, folio: Int, selector: Str) -> List<Text> {
  seen_on(tab, folio, selector).map(seen => "{seen.row}: {seen.text}")
}

test "a stanza of three pages is marked just above and below its rows on each" {
  tab = print_poem("A", stanzas_sized([3, 17, 2]))
  expect rows_seen(tab, 4, ".continuation") == ["10: [stanza continues]"]
  expect rows_seen(tab, 5, ".continuation") == ["-1: [stanza continued]", "10: [stanza continues]"]
  expect rows_seen(tab, 6, ".continuation") == ["-1: [stanza continued]"]
  expect rows_seen(tab, 6, ".words")
    == ["0: line 18", "1: line 19", "2: line 20", "4: line 21", "5: line 22"]
}

test "a number is in the margin of its line's first row, and an arrow is just before its wrap" {
  tab = print_poem("A", "one\n> a step\n\n\n      {long_line}\nthree")
  expect rows_seen(tab, 4, ".words") == [
    "0: A",
    "2: one",
    "3: a step",
    "6: the quick brown fox jumps",
    "7: over the dog",
    "8: three",
  ]

  expect rows_seen(tab, 4, ".line-number") == ["2: 1", "6: 2", "8: 3"]
  expect seen_on(tab, 4, ".line-number").all(number => -10.0 < number.left and number.right < 0.0)

  // The line is three ems in and its wrap is five, at 4.23 mm each.
  (arrows, wrap) = (seen_on(tab, 4, ".wrap-arrow"), seen_on(tab, 4, ".wrap .words")[0])
  expect arrows.map(arrow => arrow.row) == [7] and (wrap.left - 21.17).abs() < 0.3
  expect 16.5 < arrows[0].left and arrows[0].right < wrap.left
}

test "the wraps of an epigraph and of a heading have their arrows too" {
  tab = print_poem("A", "~ {long_line}\n~ asleep\n# {long_line}")
  expect rows_seen(tab, 4, ".wrap-arrow + .words") == ["3: the dog", "6: the dog"]
}

test "each kind of line is drawn in the size that it was measured in" {
  letters = "abcdefghij"
  tab = print_poem(letters, "~ {letters}\n# {letters}\n{letters}\n> {letters}")
  expected = [
    ("title", "15.00", 31.75), ("epigraph", "10.80", 22.86), ("section", "12.00", 25.4),
    ("verse", "12.00", 25.4), ("step", "12.00", 25.4),
  ]
  for (kind, points, width) in expected {
    words = seen_on(tab, 4, ".set-{kind} .words")[0]
    expect tab.attribute(css(".printed .set-{kind} .words"), "font-size") == points
    expect (words.right - words.left - width).abs() < 0.3
  }
}

test "a long title has one folio in the contents, beside its last row" {
  tab = print_poem(long_line, "a")
  expect rows_seen(tab, 3, ".words") == ["2: the quick brown fox jumps", "3: over the dog"]
  expect rows_seen(tab, 3, ".contents-folio") == ["3: 4"]
}

const long_title =
  "The Collected Poems of the Late Lamented Bard of the Northern Marshes, with Notes"

test "a long title and its author end above the title page's bottom margin" {
  tab = open_collection(Collection { ..collection_of(["a"]), title: long_title, author: "Ann Lee" })
  tab.set_printing(true)
  seen = seen_on(tab, 1, ".words")
  expect seen.map(row => row.text).join(" ") == "{long_title} Ann Lee"
  expect seen[seen.size - 1].row < 10
}

test "the notice is printed at the foot of its page, and the dedication in the middle of its own" {
  notice = "© Ann\n\nFirst edition"
  tab = open_collection(Collection { ..collection_of(["a"]), notice, dedication: "for\nMo" })
  tab.set_printing(true)
  expect rows_seen(tab, 2, "text") == ["8: © Ann", "9: First edition"]
  expect rows_seen(tab, 3, "text") == ["4: for", "5: Mo"]
  for row in seen_on(tab, 3, "text") { expect (row.left + row.right - 77.0).abs() < 0.3 }
}

test "a part is printed in the middle with no number, and takes one row of the contents" {
  tab = open_collection(made_up([(:poem, "A", "a"), (:part, "", "*ebb*"), (:poem, "B", "b")]))
  tab.set_printing(true)
  expect rows_seen(tab, 5, "text") == ["4: Part 1", "6: ebb"]
  for row in seen_on(tab, 5, "text") { expect (row.left + row.right - 77.0).abs() < 0.3 }
  expect rows_seen(tab, 5, ".italic") == ["6: ebb"]
  expect rows_seen(tab, 3, ".words") == ["2: A", "3: Part 1", "4: B"]
  expect rows_seen(tab, 3, ".contents-part text") == ["3: Part 1", "3: 5"]
}

test "prose is printed on its rows, from the margin, with a number and no marks" {
  text = "  {long_line}\n\n{"abcdefghijklmnopqrst ".repeat(5)}"
  design = Design { ..typewriter(), numbering: :each_line }
  tab = open_collection(made_up([(:prose, long_line, text)], design: design))
  expect tab.count(css(".wrapped, .gutter")) == 0
  tab.set_printing(true)
  word = "abcdefghijklmnopqrst"
  expect rows_seen(tab, 4, ".words") == [
    "0: the quick brown fox",
    "1: jumps over the dog",
    "3: the quick brown fox jumps",
    "4: over the dog",
    "6: {word}",
    "7: {word}",
    "8: {word}",
  ]

  expect seen_on(tab, 4, ".words").map(row => row.left.round().abs())
    == [0.0, 8.0, 4.0, 0.0, 0.0, 0.0, 0.0]
  expect rows_seen(tab, 5, ".words") == ["0: {word}", "1: {word}"]
  expect tab.texts(css(".printed .folio")) == ["4", "5"]
  expect tab.count(css(".wrap, .wrap-arrow, .line-number, .continuation")) == 0
}

test "nothing is printed off any page, with the largest type on the smallest one" {
  set_time_limit(120s)
  (side, top, bottom) = each((10, 12, 18), (35, 35, 35))
  smallest = Design { ..typewriter(90), height: 90, size: 18, spacing: 120, numbering: :each_line }
  tab = open_collection(Collection {
    title: long_title,
    author: long_line,
    notice: "{long_title}\n\n{long_line}",
    dedication: long_title,
    design: Design { ..smallest, inner: side, outer: side, top, bottom },
    entries: [
      Entry { id: 1, title: "A long one", text: "~ for Ann\n{long_line}\n> a\n{"b\n".repeat(6)}" },
      Entry { id: 2, form: :part, title: "The Marshes", text: "{long_title}\n\nAnn" },
      Entry { id: 3, form: :prose, title: "Notes", text: "      Northern Marshes" },
    ],
  })

  tab.set_printing(true)
  for at, page in tab.bounding_boxes(css(".printed")) {
    marks = css(".printed [aria-label='Page {at + 1}'] :is(text, path)")
    if tab.count(marks) == 0 { continue }
    for box in tab.bounding_boxes(marks) {
      expect page.x <= box.x and box.x + box.width <= page.x + page.width
      expect page.y <= box.y and box.y + box.height <= page.y + page.height
    }
  }
}

// Which place a word has from the left. Each stretch of Hebrew ones is turned round.
fn place_of(word: Int, are_hebrew: [Bool]) -> Int {
  if not are_hebrew[word] { return word }
  first = (are_hebrew[..word].find_last_where(it => not it) else -1) + 1
  end = word + (are_hebrew[word..].find_where(it => not it) else are_hebrew.size - word)
  first + end - 1 - word
}

test "in every mix of four English and Hebrew words, italics leave each one in its place" {
  var text = "", places = List<Int>()
  for mix in 0..16 {
    are_hebrew = [1, 2, 4, 8].map(bit => mix / bit % 2 == 1)
    for italic in 0..4 {
      for word, is_hebrew in are_hebrew {
        star = if word == italic { "*" } else { "" }
        text.add(if is_hebrew { "{star}א{star}בג " } else { "{star}a{star}bc " })
      }

      // A word and its space take four characters, and a Hebrew one begins at its right.
      text.add("\n")
      places.push(4 * place_of(italic, are_hebrew) + if are_hebrew[italic] { 2 } else { 0 })
    }
  }

  tab = print_poem("A", text)
  folios = List.filled_by(tab.count(css(".printed")) - 3, at => at + 4)
  seen = folios.flat_map(folio => seen_on(tab, folio, ".italic"))
  expect seen.map(letter => (letter.left / 2.54).round()) == places.map(place => F64(place))
}
