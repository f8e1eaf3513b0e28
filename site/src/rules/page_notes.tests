import ./book { set_book }
import ./collection { Collection }
import ./design { Design, Multiple }
import ./typed_rows {
  Stretch, Typed, page_depth, positions, printed_above, rows_in, set, spots, text_of,
}
import ./typewriter { Sketch, collection_of, made_up, stanzas_sized, typed }

// The first line takes eight rows, and the title two, so a second line would be left alone.
test "a stanza that's split isn't said to stay whole" {
  text = "abcdefghijklmnopqrst ".repeat(8) + "\na".repeat(5)
  expect page_notes(set_book(collection_of([text]))).map(note => "{note.folio}: {note.text}") == [
    "4: A heading of A ends the page, since the long stanza under it can’t begin well there.",
    "5: A stanza of A is longer than a page, so it’s split after line 3.",
  ]
}

fn notes_on(text: Str) -> List<Text> {
  page_notes(set_book(collection_of([text]))).map(note => note.text)
}

test "a split among a line's wraps, or its steps, is said to be inside it" {
  text = each("abcdefghijklmnopqrst ".repeat(12), "a" + "\n> a".repeat(11))
  expect notes_on(text) == ["A stanza of A is longer than a page, so it’s split inside line 1."]
}

test "a split among directions, or just after them, is said to be after the line above them" {
  text = "a\na\n" + "~ a\n".repeat(each(6, 7, 12)) + "a\n".repeat(3)
  expect notes_on(text) == ["A stanza of A is longer than a page, so it’s split after line 2."]
}

test "an epigraph isn't called a stanza" {
  expect notes_on("~ a\n".repeat(12))
    == ["A heading or an epigraph of A is longer than a page, so it’s split."]
  expect notes_on("~ a\n".repeat(10))
    == ["A heading of A ends the page, since there’s no room for the heading or epigraph under it."]
}

test "each split has a note, and each note is true of the page after it" (sketches: List<Sketch>) {
  book = set_book(collection_of([typed(sketches).replace("> ", each("> ", "~ "))]))
  notes = page_notes(book)
  for folio in book.folios[0]..book.pages.size {
    said = notes.first_where(note => note.folio == folio)?.text else ""
    above = book.pieces_on(folio).flat_map(piece => piece.rows).last() else panic("it has rows")
    below = book.pieces_on(folio + 1)[0]
    next = below.rows[0]
    is_same_line = next.kind != :direction and next.number == above.number
    splits_verse = below.is_continued and next.kind.is_in_stanza
    expect said.contains("it’s split") == below.is_continued
    expect said.ends_with("after line {above.number}.") == (splits_verse and not is_same_line)
    expect said.ends_with("inside line {above.number}.") == (splits_verse and is_same_line)
    if said.contains("stays whole") { expect next.kind.is_verse and not below.continues }
    if said.contains("long stanza") { expect next.kind.is_verse and below.continues }
  }
}

type Blanks = Int where 0 <= it <= 12

test "a note blames blank rows just when those under a heading fill its page" (
  above: List<Stretch>,
  blanks: Blanks,
  below: List<Stretch>,
) {
  top = rows_in(above) + each(List<Typed>(), [Typed.heading], [Typed.blank, Typed.tilde])
  rows = (top + List.filled(blanks, Typed.blank) + rows_in(below)).filter(row => row != :mark)
  placed = spots(set("A", rows), first: 4)
  notes = page_notes(set_book(made_up([(:poem, "A", text_of(rows))])))
  var expected = List<Int>()
  for at in positions(rows) {
    if rows[at] == :blank { continue }

    // With nothing above but the title, that has a blank row of its own.
    last = rows[..at].find_last_where(row => row != :blank)
    gap = if last is some(it) { at - it - 1 } else { at + 1 }
    (page, row) = placed[printed_above("A", rows, at) - 1]
    is_heading = last is not some(it) or not (rows[it].is_verse or ends_kept_date(rows, placed, it))
    if is_heading and gap > 0 and row + 1 + gap >= page_depth { expected.push(page) }
  }

  expect notes.filter(note => note.text.contains("blank rows")).map(note => note.folio) == expected
}

fn ends_kept_date(rows: [Typed], placed: [(Int, Int)], at: Int) -> Bool {
  verse = rows[..at + 1].find_last_where(row => not row.is_tilde) else return false
  (verse_page, _) = placed[max(0, printed_above("A", rows, verse + 1) - 1)]
  rows[verse].is_verse and verse_page == placed[printed_above("A", rows, at + 1) - 1].0
}

// With the title page, its back and the contents, that many poems take three pages more.
fn padding_notes(poems: Size, multiple: Multiple) -> List<Text> {
  design = Design { multiple }
  book = set_book(Collection { ..collection_of(List.filled(poems, "a")), design })
  page_notes(book).map(note => "{note.folio} of {book.pages.size}: {note.text}")
}

test padding_notes {
  10, 1  => []
  10, 2  => ["14 of 14: 1 blank page was added at the end. 1 page must go to reach 12."]
  10, 8  => ["14 of 16: 3 blank pages were added at the end. 5 pages must go to reach 8."]
  10, 16 => ["14 of 16: 3 blank pages were added at the end."]
  13, 16 => []
  14, 16 => ["18 of 32: 15 blank pages were added at the end. 1 page must go to reach 16."]
  0, 4   => ["2 of 4: 3 blank pages were added at the end."]
}

test "each blank page beside a part is explained once" {
  two = stanzas_sized([6, 6])
  book =
    set_book(made_up([(:part, "Tides", ""), (:part, "", ""), (:poem, "A", two), (:part, "", "")]))
  expect page_notes(book).map(note => "{note.folio}: {note.text}") == [
    "4: Left blank, so that Tides is on a right page.",
    "6: Left blank, as the back of Tides.",
    "10: Left blank, so that Part 3 is on a right page.",
  ]
}

test "each page of prose with a squeezed word has one note, and a page turn has none" {
  (fits, wide) = ("o".repeat(30), "o".repeat(31))
  text = "  {fits}\n{wide}\n" + "a\n".repeat(16) + "{wide} a {wide}"
  book = set_book(made_up([(:prose, "Notes", text)]))
  expect page_notes(book).map(note => "{note.folio}: {note.text}") == [
    "4: A word of Notes is too wide for a row, so it’s squeezed.",
    "6: 2 words of Notes are too wide for a row, so they’re squeezed.",
  ]
}

test "the blank front pages of a book with no contents need no note" {
  collection = Collection { ..made_up([(:prose, "", "a")]), dedication: each("", "for M") }
  expect page_notes(set_book(collection)).is_empty()
}

const mark = "[new page]\n"
const by_hand = "This page of A was turned by hand."

const none_above =
  "A [new page] in A makes no turn, since no line, heading or epigraph is above it."

const none_below =
  "A [new page] in A makes no turn, since no line, heading or epigraph is below it."

fn placed_notes(text: Str) -> List<Text> {
  page_notes(set_book(collection_of([text]))).map(note => "{note.folio}: {note.text}")
}

test "a turn by hand has one note, in place of any other" {
  (above, below) =
    each(("a\n\n", "a"), ("a\n".repeat(8), "a\n".repeat(4)), ("# I\n", "a\n".repeat(10)))
  expect placed_notes(above + each(mark, mark + mark) + below) == ["4: {by_hand}"]
}

test "a mark at either end has its note on that end's page" {
  expect placed_notes("{mark}\n{mark}a\n\n{mark}b\n{mark}\n{mark}")
    == ["4: {none_above}", "4: {by_hand}", "5: {none_below}"]
}

test "a mark under the title leaves the note on a title that ends its page" {
  expect placed_notes(mark + "a\n".repeat(10)) == [
    "4: {none_above}",
    "4: A heading of A ends the page, so that the stanza under it stays whole.",
  ]
}

test "a poem of only marks has one note, with a title or without" {
  expect placed_notes("{mark}\n{mark}") == ["4: {none_above}"]
  expect page_notes(set_book(made_up([(:poem, "", mark)]))).map(note => note.text)
    == [none_above.replace("in A", "in Untitled")]
}

test "each mark inside a stanza that fits a page says where it is, and why it made no turn" {
  why = "makes no turn, since a stanza that fits on a page is never split."
  expect placed_notes("a\n".repeat(8) + "\nb\n{mark}{mark}c\n{mark}> d")
    == ["5: A [new page] after line 9 of A {why}", "5: A [new page] inside line 10 of A {why}"]
}
