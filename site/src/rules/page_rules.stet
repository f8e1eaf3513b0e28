// What a reader may rely on in a poem's finished pages. It's stated from the rows alone, and takes
// nobody's word for where the stanzas are.
import ./cutting { keeps_the_rules }
import ./dates { staying_date_size }
import ./paging { is_placed_under }
import ./piece { Piece, Spot }
import ./stanzas { Row, Stanza, is_in_typed_order, is_unbroken }

part proofs/page_rules

pub spec fn is_paged(pieces: [Piece], depth: Int) -> Bool {
  opaque
  first = pieces.first() else return true
  first.at == Spot { page: 0, row: 0 } and not first.is_date and is_laid(pieces, depth)
}

// These pieces are whole stanzas, laid one after another.
spec fn is_laid(pieces: [Piece], depth: Int) -> Bool {
  pieces.size > 0
    and not pieces[0].is_continued
    and not pieces[pieces.size - 1].continues
    and (every piece in pieces { is_sound(piece, depth) })
    and (every i in 1..pieces.size { are_neighbors(pieces[i - 1], pieces[i], depth) })
    and splits_only_long_stanzas(pieces, depth)
}

// A piece fits its page, and hides no stanza break. It has a page mark inside it only if it's a
// whole stanza.
spec fn is_sound(piece: Piece, depth: Int) -> Bool {
  is_whole = not piece.is_continued and not piece.continues
  piece.rows.size > 0
    and piece.at.row + piece.rows.size <= depth
    and every i in 1..piece.rows.size {
      (above, below) = (piece.rows[i - 1], piece.rows[i])
      is_same_stanza(above, below) and (is_whole or not has_mark_between(above, below))
    }
}

// Two pieces are marked as continuing just when they're of one stanza, which then goes on at the
// top of the next page. Another stanza begins after its whole gap, or else on the next page. A page
// mark always sends it there, and nothing else sends verse that would have fitted.
pub spec fn are_neighbors(above: Piece, below: Piece, depth: Int) -> Bool {
  last = above.rows.last() else return false
  first = below.rows.first() else return false

  // Only a date that stays under its verse is parted from a heading under it, with no marks.
  if below.is_date != is_date_under(above, below) { return false }
  is_date_end = above.is_date and first.kind != :epigraph
  is_split = is_same_stanza(last, first) and not is_date_end
  if above.continues != is_split or below.is_continued != is_split { return false }

  row = above.at.row + above.rows.size + blank_rows(last, first)
  is_by_hand = has_mark_between(last, first)
  if below.at.page == above.at.page {
    return not is_split and not is_by_hand and below.at.row == row
  }

  is_whole_verse = first.kind.is_in_stanza and not is_split and not below.continues
  below.at.page == above.at.page + 1
    and below.at.row == 0
    and (is_by_hand or not is_whole_verse or row + below.rows.size > depth)
}

// It has only `~` lines, is directly under verse on the same page, and doesn't run on to the next.
spec fn is_date_under(above: Piece, below: Piece) -> Bool {
  last = above.rows.last() else return false
  last.kind.is_in_stanza
    and below.at.page == above.at.page
    and below.at.row == above.at.row + above.rows.size
    and not below.continues
    and every row in below.rows { row.kind == :epigraph }
}

// From where a split stanza opens to where it closes, there's more than a page.
spec fn splits_only_long_stanzas(pieces: [Piece], depth: Int) -> Bool {
  every close in 0..pieces.size {
    every open in 0..close {
      if pieces[open].continues and not pieces[open].is_continued and not pieces[close].continues {
        pieces[open..close + 1].sum(piece => piece.rows.size) > depth
      }
    }
  }
}

spec fn is_same_stanza(above: Row, below: Row) -> Bool {
  blank_rows(above, below) == 0
    and above.kind.is_in_stanza == below.kind.is_in_stanza
    and (above.kind.is_in_stanza or not has_mark_between(above, below))
}

// A mark counts only if it has a line, a heading or an epigraph above it.
spec fn has_mark_between(above: Row, below: Row) -> Bool {
  above.kind != :title and above.page_marks < below.page_marks
}

// As many as the poet typed, and one more under the title. A page mark isn't one.
spec fn blank_rows(above: Row, below: Row) -> Int {
  typed = max(0, (below.source - below.page_marks) - (above.source - above.page_marks) - 1)
  if above.kind == :title and below.kind != :title { typed + 1 } else { typed }
}

// No piece is on an earlier page than one before it.
pub spec fn is_in_page_order(pieces: [Piece]) -> Bool {
  every later in 0..pieces.size {
    every earlier in 0..later { pieces[earlier].at.page <= pieces[later].at.page }
  }
}

// Each page from the first to the last has a row on it.
pub spec fn has_no_empty_page(pieces: [Piece]) -> Bool {
  last = pieces.last() else return true
  every page in 0..=last.at.page {
    any piece in pieces { piece.at.page == page and piece.rows.size > 0 }
  }
}
