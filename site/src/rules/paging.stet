// Places a poem's stanzas one under another, on pages that hold `depth` rows.
import ./cutting { cut_up, is_well_cut, keeps_the_rules, opening_rows, room_alone }
import ./dates { date_size, staying_date, staying_date_size }
import ./piece { Piece, Spot }
import ./stanzas { Row, Stanza }

part specs/paging

// Where one stanza is.
pub data Placed { pieces: List<Piece> } where pieces.size > 0

pub fn Placed.last_piece(self) -> read Piece { @pieces[@pieces.size - 1] }

pub fn paginate(stanzas: [Stanza], depth: Int) -> List<Placed> {
  require depth >= 1
  claim result.size == stanzas.size

  // The poem begins at the top of a page, and turns to a new one only at a page mark or for want
  // of room.
  claim if stanzas.size > 0 { opens_poem(result[0].pieces, stanzas[0].rows, depth) }
  claim every i in 1..stanzas.size {
    is_placed_under(result[i - 1].last_piece(), result[i].pieces, stanzas[i..], depth)
  }

  // So it does none of these harms.
  claim every i in 1..stanzas.size { not sends_verse_over(result, stanzas, i, depth) }
  claim every i in 1..stanzas.size { not strands_heading(result, stanzas, i, depth) }
  claim every i in 1..stanzas.size { not sends_date_over(result, stanzas, i, depth) }

  var placed = List<Placed>()
  for at, stanza in stanzas {
    pieces = if placed.last() is some(above) {
      place_under(above.last_piece(), stanzas[at..], depth)
    } else {
      cut_up(stanza.rows, Spot { page: 0, row: 0 }, depth)
    }

    placed.push(Placed { pieces })
  }

  placed
}

// Places the first of these stanzas. If its date stays, any rows under that are placed without it.
fn place_under(above: Piece, stanzas: [Stanza], depth: Int) -> List<Piece> {
  require stanzas.size > 0 and depth >= 1
  claim result.size > 0 and is_placed_under(above, result, stanzas, depth)

  rows = stanzas[0].rows
  date = staying_date(above, stanzas[0], depth) else return place_rows(above, rows, stanzas, depth)
  rest = rows[date.rows.size..]
  if rest.is_empty() { [date] } else { [date] + place_rows(date, rest, stanzas, depth) }
}

// `rows` are those that the first of these stanzas has still to place.
fn place_rows(above: Piece, rows: [Row], stanzas: [Stanza], depth: Int) -> List<Piece> {
  require rows.size > 0 and stanzas.size > 0 and depth >= 1
  claim follows(above, result, rows, stanzas, depth)

  alone = opening_rows(rows, depth)
  together = alone + rows_wanted_under(stanzas, depth)
  wanted = if together <= depth { together } else { alone }
  (page, row) = (above.at.page, above.end().row + stanzas[0].gap)
  stays = not stanzas[0].opens_page and row + wanted <= depth
  cut_up(rows, if stays { Spot { page, row } } else { Spot { page: page + 1, row: 0 } }, depth)
}

// A heading shouldn't end a page, so it asks for room for the start of the verse under it too.
// There's no need to count past a page.
fn rows_wanted_under(stanzas: [Stanza], depth: Int) -> Int {
  require stanzas.size > 0
  claim result >= 0 and min(result, depth) == min(room_under(stanzas, depth), depth)

  var rows = 0
  for at in 1..stanzas.size {
    invariant room_under(stanzas, depth) == rows + room_under(stanzas[at - 1..], depth)

    if not stanzas[at - 1].is_heading() or stanzas[at].opens_page or rows >= depth { break }
    rows += stanzas[at].gap + opening_rows(stanzas[at].rows, depth)
  }

  rows
}
