// Explains each page break that an editor might wonder about.
import ./book { Book }
import ./paging { Piece }
import ./poem { SetPoem }

pub data PageNote { folio: Int, text: Text }

pub fn page_notes(book: Book) -> List<PageNote> {
  var notes = List<PageNote>()
  for position, poem in book.poems {
    first = book.folios[position]
    if book.page(first - 1) is some(:blank) {
      notes.push(PageNote {
        folio: first - 1,
        text: "Left blank, so that {poem.name()} is on one spread.",
      })
    }

    for folio in first..first + poem.page_count() - 1 {
      pieces = book.pieces_on(folio)
      if pieces.last() is some(last) and explain_break(last, poem) is some(text) {
        notes.push(PageNote { folio, text })
      }
    }
  }

  notes
}

// `last` ends a page in the middle of a poem. A plain break between stanzas needs no note.
fn explain_break(last: Piece, poem: SetPoem) -> Text? {
  if last.continues {
    number = (try last.rows.last()).number
    return "A stanza of {poem.name()} is longer than a page, so it’s split after line {number}."
  }

  if has_verse(last) { return none }
  if poem.pieces.first_where(it => it.at.page > last.at.page and has_verse(it)) is some(under)
      and under.continues {
    return "A heading of {poem.name()} ends the page, since the long stanza under it can’t begin well there."
  }

  "A heading of {poem.name()} ends the page, so that the stanza under it stays whole."
}

fn has_verse(piece: Piece) -> Bool { piece.rows.any(row => row.kind.is_verse) }
