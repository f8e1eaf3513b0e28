// What a reader may rely on in a poem's finished pages. It's stated from the rows alone, and takes
// nobody's word for where the stanzas are.
import ./paging { Piece, Spot, keeps_the_rules }
import ./stanzas { Row, Stanza, has_opening, is_in_typed_order, is_unbroken }

pub spec fn is_paged(pieces: [Piece], depth: Int) -> Bool {
  opaque
  first = pieces.first() else return true
  first.at == Spot { page: 0, row: 0 } and is_laid(pieces, depth)
}

// These pieces are whole stanzas, laid one after another.
spec fn is_laid(pieces: [Piece], depth: Int) -> Bool {
  pieces.size > 0
    and not pieces[0].is_continued
    and not pieces[pieces.size - 1].continues
    and (every piece in pieces { is_sound(piece, depth) })
    and (every i in 1..pieces.size { are_neighbors(pieces[i - 1], pieces[i], depth) })
    and splits_only_long_stanzas(pieces, depth)
}

// A piece fits its page, and hides no stanza break.
spec fn is_sound(piece: Piece, depth: Int) -> Bool {
  piece.rows.size > 0
    and piece.at.row + piece.rows.size <= depth
    and every i in 1..piece.rows.size { is_same_stanza(piece.rows[i - 1], piece.rows[i]) }
}

// Two pieces are marked as continuing just when they're of one stanza, which then goes on at the
// top of the next page. Another stanza begins after its whole gap, or else on the next page. Verse
// that would have fitted isn't sent there.
pub spec fn are_neighbors(above: Piece, below: Piece, depth: Int) -> Bool {
  last = above.rows.last() else return false
  first = below.rows.first() else return false
  is_split = is_same_stanza(last, first)
  if above.continues != is_split or below.is_continued != is_split { return false }

  row = above.at.row + above.rows.size + blank_rows(last, first)
  if below.at.page == above.at.page { return not is_split and below.at.row == row }

  is_whole_verse = first.kind.is_verse and not is_split and not below.continues
  below.at.page == above.at.page + 1
    and below.at.row == 0
    and (not is_whole_verse or row + below.rows.size > depth)
}

// From where a split stanza opens to where it closes, there's more than a page.
spec fn splits_only_long_stanzas(pieces: [Piece], depth: Int) -> Bool {
  every close in 0..pieces.size {
    every open in 0..close {
      if pieces[open].continues and not pieces[open].is_continued and not pieces[close].continues {
        pieces[open..close + 1].sum(piece => piece.rows.size) > depth
      }
    }
  }
}

spec fn is_same_stanza(above: Row, below: Row) -> Bool {
  blank_rows(above, below) == 0 and above.kind.is_verse == below.kind.is_verse
}

// As many as the poet typed, and one more under the title.
spec fn blank_rows(above: Row, below: Row) -> Int {
  typed = max(0, below.source - above.source - 1)
  if above.kind == :title and below.kind != :title { typed + 1 } else { typed }
}

// No piece is on an earlier page than one before it.
pub spec fn is_in_page_order(pieces: [Piece]) -> Bool {
  every later in 0..pieces.size {
    every earlier in 0..later { pieces[earlier].at.page <= pieces[later].at.page }
  }
}

pub proof fn paged_is_in_order(pieces: [Piece], depth: Int) {
  require is_paged(pieces, depth)
  claim is_in_page_order(pieces)

  prove every i in 1..pieces.size { pieces[i - 1].at.page <= pieces[i].at.page }
}

pub proof fn stanza_is_laid(pieces: [Piece], stanza: Stanza, depth: Int) {
  require keeps_the_rules(pieces, stanza, depth) and is_unbroken(stanza.rows)
  claim is_laid(pieces, depth)
  claim pieces[0].rows[0] == stanza.rows[0]
  claim pieces[pieces.size - 1].rows.last() == stanza.rows.last()

  is_slice(pieces, 0)
  is_slice(pieces, pieces.size - 1)
  prove every i in 0..pieces.size { is_sound(pieces[i], depth) } by { is_slice(pieces, i) }
  prove every i in 1..pieces.size { are_neighbors(pieces[i - 1], pieces[i], depth) } by {
    is_slice(pieces, i - 1)
    is_slice(pieces, i)
  }

  prove splits_only_long_stanzas(pieces, depth)
}

proof fn is_slice(pieces: [Piece], at: Int) {
  require 0 <= at < pieces.size

  spec rows = pieces.flat_map(piece => piece.rows)
  spec from = pieces[..at].sum(piece => piece.rows.size)
  claim rows.size == pieces.sum(piece => piece.rows.size)
  claim 0 <= from and from + pieces[at].rows.size <= rows.size
  claim every i, row in pieces[at].rows { row == rows[from + i] }

  prove rows
    == pieces[..at].flat_map(piece => piece.rows)
      + pieces[at].rows
      + pieces[at + 1..].flat_map(piece => piece.rows)
}

pub proof fn paged_on(pieces: [Piece], more: [Piece], depth: Int) {
  require is_paged(pieces, depth) and is_laid(more, depth)
  require if pieces.last() is some(last) {
    are_neighbors(last, more[0], depth)
  } else {
    more[0].at == Spot { page: 0, row: 0 }
  }

  claim is_paged(pieces + more, depth)
}

pub proof fn opens_in_a_piece(pieces: [Piece], source: Int) {
  claim if has_opening(pieces.flat_map(piece => piece.rows), source) {
    any piece in pieces { has_opening(piece.rows, source) }
  }

  if pieces.size > 0 { opens_in_a_piece(pieces[..pieces.size - 1], source) }
}

pub proof fn opens_in_order(pieces: [Piece]) {
  require is_in_typed_order(pieces.flat_map(piece => piece.rows))
  claim every later in 0..pieces.size {
    every earlier in 0..later { opens_after(pieces[earlier], pieces[later]) }
  } by {
    is_slice(pieces, earlier)
    is_slice(pieces, later)
    prove pieces[..earlier].sum(piece => piece.rows.size) + pieces[earlier].rows.size
      <= pieces[..later].sum(piece => piece.rows.size)
  }
}

spec fn opens_after(earlier: Piece, later: Piece) -> Bool {
  every above in earlier.rows {
    every below in later.rows { not below.opens_line or above.source < below.source }
  }
}
