// The steps from the claims on each stanza to the rules for a whole poem.
part of page_rules

pub proof fn paged_is_in_order(pieces: [Piece], depth: Int) {
  require is_paged(pieces, depth)
  claim is_in_page_order(pieces)
}

pub proof fn paged_skips_no_page(pieces: [Piece], depth: Int) {
  require is_paged(pieces, depth)
  claim has_no_empty_page(pieces)
}

pub proof fn stanza_is_laid(pieces: [Piece], rows: [Row], depth: Int) {
  require rows.size > 0 and keeps_the_rules(pieces, rows, depth) and is_unbroken(rows)
  claim is_laid(pieces, depth)
  claim pieces[0].rows[0] == rows[0]
  claim pieces[pieces.size - 1].rows.last() == rows.last()

  is_slice(pieces, 0)
  prove every i in 0..pieces.size { is_sound(pieces[i], depth) } by { is_slice(pieces, i) }
  prove every i in 1..pieces.size { are_neighbors(pieces[i - 1], pieces[i], depth) } by {
    is_slice(pieces, i - 1)
    is_slice(pieces, i)
  }
}

// A date that stays and the rest of its stanza are each laid as a whole stanza is.
pub proof fn placed_is_laid(above: Piece, pieces: [Piece], stanzas: [Stanza], depth: Int) {
  require stanzas.size > 0 and is_unbroken(stanzas[0].rows)
  require is_placed_under(above, pieces, stanzas, depth)
  claim is_laid(pieces, depth) and pieces.flat_map(piece => piece.rows) == stanzas[0].rows
  claim pieces[0].rows[0] == stanzas[0].rows[0]
  claim pieces[pieces.size - 1].rows.last() == stanzas[0].rows.last()

  (rows, date) = (stanzas[0].rows, staying_date_size(above, stanzas[0], depth))
  if date < rows.size { stanza_is_laid(pieces[min(date, 1)..], rows[date..], depth) }
}

proof fn is_slice(pieces: [Piece], at: Int) {
  require 0 <= at < pieces.size

  spec rows = pieces.flat_map(piece => piece.rows)
  spec from = pieces[..at].sum(piece => piece.rows.size)
  claim rows.size == pieces.sum(piece => piece.rows.size)
  claim 0 <= from and from + pieces[at].rows.size <= rows.size
  claim every i, row in pieces[at].rows { row == rows[from + i] }
}

pub proof fn paged_on(pieces: [Piece], more: [Piece], depth: Int) {
  require is_paged(pieces, depth) and is_laid(more, depth)
  require if pieces.last() is some(last) {
    are_neighbors(last, more[0], depth)
  } else {
    more[0].at == Spot { page: 0, row: 0 } and not more[0].is_date
  }

  claim is_paged(pieces + more, depth)
}

pub proof fn opens_in_order(pieces: [Piece]) {
  require is_in_typed_order(pieces.flat_map(piece => piece.rows))
  claim every later in 0..pieces.size {
    every earlier in 0..later { opens_after(pieces[earlier], pieces[later]) }
  } by {
    is_slice(pieces, earlier)
    is_slice(pieces, later)
  }
}

spec fn opens_after(earlier: Piece, later: Piece) -> Bool {
  every above in earlier.rows {
    every below in later.rows { not below.opens_line or above.source < below.source }
  }
}
