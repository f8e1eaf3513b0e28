// What the claims on placing stanzas mean.
part of paging

spec fn opens_poem(pieces: [Piece], rows: [Row], depth: Int) -> Bool {
  is_cut_up(pieces, rows, depth) and pieces[0].at == Spot { page: 0, row: 0 }
}

spec fn is_cut_up(pieces: [Piece], rows: [Row], depth: Int) -> Bool {
  pieces.size > 0 and keeps_the_rules(pieces, rows, depth) and is_well_cut(pieces, rows, depth)
}

// The first of these stanzas has these pieces. A date that stays is the first of them, and the
// stanza's other rows follow it.
pub spec fn is_placed_under(above: Piece, pieces: [Piece], stanzas: [Stanza], depth: Int) -> Bool {
  require stanzas.size > 0

  (rows, size) = (stanzas[0].rows, staying_date_size(above, stanzas[0], depth))
  if size == 0 { return follows(above, pieces, rows, stanzas, depth) }

  date = pieces.first() else return false
  is_in_place = date.at.page == above.at.page and date.at.row == above.end_row()
  is_whole =
    date.is_date and date.rows == rows[..size] and not date.is_continued and not date.continues
  if not is_in_place or not is_whole { return false }
  if size == rows.size {
    pieces.size == 1
  } else {
    follows(date, pieces[1..], rows[size..], stanzas, depth)
  }
}

// The rows begin after their stanza's whole gap, if they have the room that they need and no page
// mark is before them. Otherwise they begin at the top of the next page.
spec fn follows(above: Piece, pieces: [Piece], rows: [Row], stanzas: [Stanza], depth: Int) -> Bool {
  require stanzas.size > 0

  if not is_cut_up(pieces, rows, depth) { return false }
  (start, row) = (pieces[0].at, above.end_row() + stanzas[0].gap)
  if not stanzas[0].opens_page and row + room_needed(rows, stanzas, depth) <= depth {
    start.page == above.at.page and start.row == row
  } else {
    start.page == above.at.page + 1 and start.row == 0
  }
}

// The room that these rows need at the foot of a page. A heading needs room for what's under it
// too, unless no page could hold that much.
spec fn room_needed(rows: [Row], stanzas: [Stanza], depth: Int) -> Int {
  together = room_alone(rows, depth) + room_under(stanzas, depth)
  if together <= depth { together } else { room_alone(rows, depth) }
}

// What's kept with the first of these stanzas, as far as the first verse or page mark.
spec fn room_under(stanzas: [Stanza], depth: Int) -> Int {
  claim result >= 0

  if stanzas.size <= 1 or not stanzas[0].is_heading() or stanzas[1].opens_page { return 0 }
  stanzas[1].gap + room_alone(stanzas[1].rows, depth) + room_under(stanzas[1..], depth)
}

// Verse goes over the page with no mark to send it, though there's room for it.
spec fn sends_verse_over(placed: [Placed], stanzas: [Stanza], i: Int, depth: Int) -> Bool {
  require 1 <= i < stanzas.size and i < placed.size

  has_room = placed[i - 1].last_piece().end_row() + stanzas[i].gap + stanzas[i].rows.size <= depth
  has_room and not stanzas[i].is_heading() and not stanzas[i].opens_page and is_turned(placed, i)
}

// A heading is parted from the verse under it with no mark, though one page could hold both. A date
// that stays is no part of a heading.
spec fn strands_heading(placed: [Placed], stanzas: [Stanza], i: Int, depth: Int) -> Bool {
  require 1 <= i < stanzas.size and i < placed.size

  first = placed[i - 1].pieces[0]
  size = stanzas[i - 1].rows.size - if first.is_date { first.rows.size } else { 0 }
  is_over_verse = size > 0 and stanzas[i - 1].is_heading() and not stanzas[i].is_heading()
  both_fit = size + stanzas[i].gap + stanzas[i].rows.size <= depth
  is_over_verse and both_fit and not stanzas[i].opens_page and is_turned(placed, i)
}

// Some of a date leaves the verse above it, though there's room for it all there.
spec fn sends_date_over(placed: [Placed], stanzas: [Stanza], i: Int, depth: Int) -> Bool {
  require 1 <= i < stanzas.size and i < placed.size

  above = placed[i - 1].last_piece()
  size = date_size(above, stanzas[i])
  has_room = size > 0 and above.end_row() + size <= depth
  has_room and (is_turned(placed, i) or placed[i].pieces[0].rows.size < size)
}

// The page turns just before this stanza.
spec fn is_turned(placed: [Placed], i: Int) -> Bool {
  require 1 <= i < placed.size

  placed[i].pieces[0].at.page != placed[i - 1].last_piece().at.page
}
