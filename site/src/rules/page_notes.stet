// Explains each page that an editor might wonder about.
import ./book { Book }
import ./entry { SetEntry }
import ./piece { Piece }
import ./poem { SetPoem }
import ./stanzas { Row, gap_between, is_turn_asked }
import ./verse { page_mark }
import ./wrapping { span }

pub data PageNote { folio: Int, text: Text }

pub fn page_notes(book: Book) -> List<PageNote> {
  var notes = List<PageNote>()
  for position, entry in book.entries {
    first = book.folios[position]

    // A book with no contents can have a blank front page just before its first entry.
    if book.page(first - 1) is some(:blank)
        and book.page(first - 2) is some(:contents(_) | :body(..)) {
      notes.push(PageNote { folio: first - 1, text: explain_blank(book, position) })
    }

    match entry.body {
      :poem(poem) => notes.append(turns_in(poem, entry.name(), first, book.design.depth()))
      :part(_) => {}
      :prose(_) => notes.append(squeezes_in(entry, first))
    }
  }

  if book.padding > 0 { notes.push(explain_padding(book)) }
  notes
}

// The page before this entry is blank.
fn explain_blank(book: Book, position: Int) -> Text {
  entry = book.entries[position]
  if book.entries.get(position - 1) is some(before) and before.form() == :part {
    "Left blank, as the back of {before.name()}."
  } else if entry.form() == :part {
    "Left blank, so that {entry.name()} is on a right page."
  } else {
    "Left blank, so that {entry.name()} is on one spread."
  }
}

// Explains a poem's turns, and its page marks that made none, in the order that they're read.
fn turns_in(poem: SetPoem, name: Str, first: Int, depth: Int) -> List<PageNote> {
  var notes = List<PageNote>()
  marks_at_top =
    poem.lines.first_where(line => line.kind != :title)?.page_marks else poem.page_marks
  if marks_at_top > 0 {
    notes.push(PageNote { folio: first, text: explain_end_mark(name, "above") })
  }

  for at, piece in poem.pieces {
    folio = first + piece.at.page
    notes.extend(explain_inner_marks(piece, name).map(text => PageNote { folio, text }))
    below = poem.pieces.get(at + 1) else continue
    if below.at.page == piece.at.page { continue }
    if explain_break(piece, below, name, depth) is some(text) {
      notes.push(PageNote { folio, text })
    }
  }

  if poem.lines.last() is some(last) and last.kind != :title and poem.page_marks > last.page_marks {
    folio = first + poem.page_count() - 1
    notes.push(PageNote { folio, text: explain_end_mark(name, "below") })
  }

  notes
}

fn explain_end_mark(name: Str, side: Str) -> Text {
  "A {page_mark} in {name} makes no turn, since no line, heading or epigraph is {side} it."
}

// A piece has page marks inside it only if it's a whole stanza.
fn explain_inner_marks(piece: Piece, name: Str) -> List<Text> {
  var texts = List<Text>()
  for at in 1..piece.rows.size {
    (above, below) = (piece.rows[at - 1], piece.rows[at])
    if not is_turn_asked(above, below) { continue }
    mark = "A {page_mark} {place_between(above, below)} of {name}"
    texts.push("{mark} makes no turn, since a stanza that fits on a page is never split.")
  }

  texts
}

fn squeezes_in(prose: SetEntry, first: Int) -> List<PageNote> {
  // Such a word always has a row to itself.
  var counts = Map<Int, Int>()
  for placed in prose.prose_rows() {
    segment = placed.row.segment
    if segment.width < span(segment.words) { counts.get_or_insert(first + placed.at.page, 0) += 1 }
  }

  counts.map((folio, count) => PageNote {
    folio,
    text: if count == 1 {
      "A word of {prose.name()} is too wide for a row, so it’s squeezed."
    } else {
      "{count} words of {prose.name()} are too wide for a row, so they’re squeezed."
    },
  })
}

fn explain_padding(book: Book) -> PageNote {
  used = book.pages.size - book.padding
  below = book.pages.size - book.design.multiple
  var text = "{book.padding.with_noun("blank page was", "blank pages were")} added at the end."
  if below > 0 {
    text.add(" {(used - below).with_noun("page", "pages")} must go to reach {below}.")
  }

  PageNote { folio: used + 1, text }
}

// `above` ends a page, and `below` begins the next. A plain break after a stanza, or after its
// date, needs no note.
fn explain_break(above: Piece, below: Piece, name: Str, depth: Int) -> Text? {
  (last, next) = (above.rows[above.rows.size - 1], below.rows[0])
  if is_turn_asked(last, next) { return "This page of {name} was turned by hand." }
  if above.continues {
    if not last.kind.is_in_stanza {
      return "A heading or an epigraph of {name} is longer than a page, so it’s split."
    }

    return "A stanza of {name} is longer than a page, so it’s split {place_between(last, next)}."
  }

  if last.kind.is_in_stanza or above.is_date { return none }
  gap = gap_between(last, next)
  reason = if gap > 0 and above.at.row + above.rows.size + gap >= depth {
    "since the blank rows under it leave no room for another row"
  } else if not next.kind.is_in_stanza {
    "since there’s no room for the heading or epigraph under it"
  } else if below.continues {
    "since the long stanza under it can’t begin well there"
  } else {
    "so that the stanza under it stays whole"
  }

  "A heading of {name} ends the page, {reason}."
}

fn place_between(above: Row, below: Row) -> Text {
  // A direction has the count of the lines above it, but is no part of the last of them.
  is_inside = below.kind.is_verse and below.number == above.number
  "{if is_inside { "inside" } else { "after" }} line {above.number}"
}
