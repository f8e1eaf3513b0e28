// Explains each page that an editor might wonder about.
import ./book { Book }
import ./entry { SetEntry }
import ./paging { Piece }
import ./wrapping { span }

pub data PageNote { folio: Int, text: Text }

pub fn page_notes(book: Book) -> List<PageNote> {
  var notes = List<PageNote>()
  for position, entry in book.entries {
    first = book.folios[position]

    // A book with no contents can have a blank front page just before its first entry.
    if book.page(first - 1) is some(:blank)
        and book.page(first - 2) is some(:contents(_) | :body(..)) {
      notes.push(PageNote { folio: first - 1, text: explain_blank(book, position) })
    }

    match entry.form() {
      :poem => notes.append(turns_in(entry, first, book))
      :part => {}
      :prose => notes.append(squeezes_in(entry, first))
    }
  }

  if book.padding > 0 { notes.push(explain_padding(book)) }
  notes
}

// The page before this entry is blank.
fn explain_blank(book: Book, position: Int) -> Text {
  entry = book.entries[position]
  if book.entries.get(position - 1) is some(before) and before.form() == :part {
    "Left blank, as the back of {before.name()}."
  } else if entry.form() == :part {
    "Left blank, so that {entry.name()} is on a right page."
  } else {
    "Left blank, so that {entry.name()} is on one spread."
  }
}

fn turns_in(poem: SetEntry, first: Int, book: Book) -> List<PageNote> {
  var notes = List<PageNote>()
  for folio in first..first + poem.page_count() - 1 {
    above = book.pieces_on(folio).last() else panic("no page of a long poem is empty")
    if explain_break(above, book.pieces_on(folio + 1)[0], poem.name()) is some(text) {
      notes.push(PageNote { folio, text })
    }
  }

  notes
}

fn squeezes_in(prose: SetEntry, first: Int) -> List<PageNote> {
  // Such a word always has a row to itself.
  var counts = Map<Int, Int>()
  for placed in prose.prose_rows() {
    segment = placed.row.segment
    if segment.width < span(segment.words) { counts.get_or_insert(first + placed.at.page, 0) += 1 }
  }

  counts.map((folio, count) => PageNote {
    folio,
    text: if count == 1 {
      "A word of {prose.name()} is too wide for a row, so it’s squeezed."
    } else {
      "{count} words of {prose.name()} are too wide for a row, so they’re squeezed."
    },
  })
}

fn explain_padding(book: Book) -> PageNote {
  used = book.pages.size - book.padding
  below = book.pages.size - book.design.multiple
  var text = "{book.padding.with_noun("blank page was", "blank pages were")} added at the end."
  if below > 0 {
    text.add(" {(used - below).with_noun("page", "pages")} must go to reach {below}.")
  }

  PageNote { folio: used + 1, text }
}

// `above` ends a page, and `below` begins the next. A plain break between stanzas needs no note.
fn explain_break(above: Piece, below: Piece, name: Str) -> Text? {
  (last, next) = (above.rows[above.rows.size - 1], below.rows[0])
  if above.continues {
    if not last.kind.is_in_stanza {
      return "A heading or an epigraph of {name} is longer than a page, so it’s split."
    }

    // A direction has the count of the lines above it, but is no part of the last of them.
    place = if next.kind.is_verse and next.number == last.number { "inside" } else { "after" }
    return "A stanza of {name} is longer than a page, so it’s split {place} line {last.number}."
  }

  if last.kind.is_in_stanza { return none }
  reason = if not next.kind.is_in_stanza {
    "since there’s no room for the heading or epigraph under it"
  } else if below.continues {
    "since the long stanza under it can’t begin well there"
  } else {
    "so that the stanza under it stays whole"
  }

  "A heading of {name} ends the page, {reason}."
}
