// Compares poems that have page marks with a slow reading of their rows, and with poems that have
// none.
import ./book { set_book }
import ./collection { Entry }
import ./design { Design }
import ./page_notes { page_notes }
import ./poem { set_poem }
import ./typed_rows {
  Stretch, Typed, page_depth, positions, printed_above, rows_in, set, spots, text_of,
}
import ./typewriter { Few, Sketch, made_up, typed }

type Outcome = none_above | none_below | in_short_stanza | in_long_stanza | between_stanzas

fn outcome_of(rows: [Typed], at: Int) -> Outcome {
  if rows[..at].all(row => row.height == 0) { return :none_above }
  if rows[at..].all(row => row.height == 0) { return :none_below }

  // A stanza runs from verse to verse, with no blank row or heading between.
  from = (rows[..at].find_last_where(row => row is :blank | :heading) else -1) + 1
  to = at + (rows[at..].find_where(row => row is :blank | :heading) else rows.size - at)
  first = rows[from..at].find_where(row => row.is_verse) else return :between_stanzas
  last = rows[at..to].find_last_where(row => row.is_verse) else return :between_stanzas
  height = rows[from + first..at + last + 1].sum(row => row.height)
  if height <= page_depth { :in_short_stanza } else { :in_long_stanza }
}

// Of several marks with only blank rows between them, this has the first.
fn marks_in(rows: [Typed]) -> List<Int> {
  positions(rows).filter(at => {
    rows[at] == :mark and rows[..at].last_where(row => row != :blank) != :mark
  })
}

test "a mark turns the page just when it may, and no page is empty" (stretches: List<Stretch>) {
  (title, rows) = (each("A", ""), rows_in(stretches))
  poem = set(title, rows)
  placed = spots(poem)
  for at in marks_in(rows) {
    (outcome, next) = (outcome_of(rows, at), printed_above(title, rows, at))
    if outcome is :none_above | :none_below { continue }
    (page, row) = placed[next - 1]
    expect placed[next] == if outcome == :in_short_stanza { (page, row + 1) } else { (page + 1, 0) }
    if outcome == :in_short_stanza { continue }
    expect poem.pieces.first_where(piece => piece.at.page == page + 1)?.is_continued
      == (outcome == :in_long_stanza)
  }

  for page in 0..poem.page_count() {
    expect placed.is_empty() or placed.any(spot => spot.0 == page)
  }
}

test "the marks that make no turn can be taken out, and no row moves" (stretches: List<Stretch>) {
  (title, rows) = (each("A", ""), rows_in(stretches))
  kept = positions(rows).filter(at => {
    rows[at] != :mark or outcome_of(rows, at) is :in_long_stanza | :between_stanzas
  })

  expect spots(set(title, rows)) == spots(set(title, kept.map(at => rows[at])))
}

test "between stanzas, each side of a mark is paged as a poem is" (stretches: List<Stretch>) {
  rows = rows_in(stretches)
  for at in marks_in(rows) {
    if outcome_of(rows, at) != :between_stanzas { continue }
    (above, below) = (set("A", rows[..at]), set("", rows[at..]))
    expect spots(set("A", rows)) == spots(above) + spots(below, first: above.page_count())
  }
}

test "each mark has one note, on its page, and a turn has no other" (stretches: List<Stretch>) {
  rows = rows_in(stretches)
  placed = spots(set("A", rows), first: 4)
  notes = page_notes(set_book(made_up([(:poem, "A", text_of(rows))])))
  said = notes.filter(note => note.text.contains("[new page]") or note.text.contains("by hand"))
  expect said.size == marks_in(rows).size
  for i, at in marks_in(rows) {
    expect said[i].folio == placed[printed_above("A", rows, at) - 1].0
    expect said[i].text.ends_with(match outcome_of(rows, at) {
      :none_above => "is above it."
      :none_below => "is below it."
      :in_short_stanza => "is never split."
      :in_long_stanza | :between_stanzas => "turned by hand."
    })
  }

  for turn in said.filter(note => note.text.contains("by hand")) {
    expect notes.count(it => it.folio == turn.folio and not it.text.contains("no turn")) == 1
  }
}

test "a mark changes no word, line number or wrap" (
  sketches: List<Sketch>,
  marks: List<Few>,
  design: Design,
) {
  plain = typed(sketches).replace("> ab", each("> ab", "~ ab"))
  var marked = ""
  for at, row in plain.lines() {
    marked.add("[new page]\n".repeat(marks.get(at) else 0) + "{row}\n")
  }

  [with_marks, without] = [marked, plain].map(text => {
    poem = set_poem(Entry { id: 1, title: "A", text }, design)
    rows = poem.pieces.flat_map(piece => piece.rows).map(row => (row.kind, row.number, row.segment))
    (rows, poem.lines.map(line => line.reach), poem.has_arrows)
  }) else panic("there are two")

  expect with_marks == without
}
