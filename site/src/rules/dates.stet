// A date is the `~` lines that are directly under verse, with no blank row or page mark between.
// They open the next stanza, which may go on with a heading. If they all fit under the verse, they
// stay there. Otherwise they're placed with the rest of their stanza, as any heading is.
import ./piece { Piece }
import ./stanzas { Stanza }

// Gives none if the stanza opens with no date, or there's no room for it.
pub fn staying_date(above: Piece, stanza: Stanza, depth: Int) -> Piece? {
  spec size = staying_date_size(above, stanza, depth)
  claim if result is some(date) {
    size > 0 and date == Piece { at: above.end(), rows: stanza.rows[..size], is_date: true }
  } else {
    size == 0
  }

  is_under_verse = above.rows.last() is some(last) and last.kind.is_in_stanza
  if not is_under_verse or stanza.gap > 0 or stanza.opens_page { return none }

  var rows = 0
  while stanza.rows.get(rows)?.kind == :epigraph { rows += 1 }
  if rows == 0 or above.end().row + rows > depth { return none }
  Piece { at: above.end(), rows: stanza.rows[..rows], is_date: true }
}

// How many of the stanza's rows are a date, whether or not it stays.
pub spec fn date_size(above: Piece, stanza: Stanza) -> Int {
  last = above.rows.last() else return 0
  if not last.kind.is_in_stanza or stanza.gap > 0 or stanza.opens_page { return 0 }
  stanza.rows.find_where(row => row.kind != :epigraph) else stanza.rows.size
}

pub spec fn staying_date_size(above: Piece, stanza: Stanza, depth: Int) -> Int {
  size = date_size(above, stanza)
  if above.end_row() + size <= depth { size } else { 0 }
}
