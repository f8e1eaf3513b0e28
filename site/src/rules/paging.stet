// Breaks a poem into pages around its stanzas. A page holds `depth` rows.
import ./stanzas { Row, Stanza }

// A page of the poem and a row of that page, both from 0.
pub data Spot { page: Size, row: Size }

// What a stanza has on one page.
pub data Piece { at: Spot, rows: List<Row>, is_continued: Bool, continues: Bool }

pub data Placed { pieces: List<Piece> } where pieces.size > 0

pub fn Placed.end(self) -> Spot {
  last = @pieces[@pieces.size - 1]
  Spot { page: last.at.page, row: last.at.row + last.rows.size }
}

pub fn paginate(stanzas: [Stanza], depth: Int) -> List<Placed> {
  require depth >= 1
  claim result.size == stanzas.size
  claim every i in 0..stanzas.size { keeps_the_rules(result[i].pieces, stanzas[i], depth) }
  claim every i in 1..stanzas.size {
    follows(result[i].pieces[0].at, result[i - 1].end(), stanzas[i].gap)
  }

  var placed = List<Placed>()
  for at, stanza in stanzas {
    start = match placed.last() {
      some(above) => start_after(above.end(), stanzas[at..], depth)
      none => Spot { page: 0, row: 0 }
    }

    placed.push(Placed { pieces: cut_up(stanza, start, depth) })
  }

  placed
}

pub spec fn keeps_the_rules(pieces: [Piece], stanza: Stanza, depth: Int) -> Bool {
  has_every_row = pieces.flat_map(piece => piece.rows) == stanza.rows
  is_whole_if_it_fits = stanza.rows.size > depth or pieces.size == 1
  is_marked_where_split = every i, piece in pieces {
    piece.is_continued == (i > 0) and piece.continues == (i < pieces.size - 1)
  }

  has_every_row and is_whole_if_it_fits and is_marked_where_split and fill_pages(pieces, depth)
}

// Each piece fits its page, and is at the top of the page after the last.
spec fn fill_pages(pieces: [Piece], depth: Int) -> Bool {
  every i, piece in pieces {
    fits = piece.rows.size > 0 and piece.at.row + piece.rows.size <= depth
    fits and (i == 0 or (piece.at.page == pieces[0].at.page + i and piece.at.row == 0))
  }
}

// A stanza begins after its whole gap, or at the top of the next page.
spec fn follows(start: Spot, end: Spot, gap: Int) -> Bool {
  if start.page == end.page { return start.row == end.row + gap }
  start.page == end.page + 1 and start.row == 0
}

fn start_after(end: Spot, rest: [Stanza], depth: Int) -> Spot {
  require rest.size > 0

  (stanza, row) = (rest[0], end.row + rest[0].gap)
  with_headings = rows_through_headings(rest, depth)
  wanted = max(opening_rows(stanza, depth), if with_headings <= depth { with_headings } else { 0 })
  if row + wanted <= depth { Spot { ..end, row } } else { Spot { page: end.page + 1, row: 0 } }
}

// A heading shouldn't end a page, so it asks for room for the start of the verse under it too.
fn rows_through_headings(stanzas: [Stanza], depth: Int) -> Int {
  var rows = 0
  for at, stanza in stanzas {
    rows += (if at > 0 { stanza.gap } else { 0 }) + opening_rows(stanza, depth)
    if not stanza.is_heading() or rows > depth { break }
  }

  rows
}

// The fewest rows of a stanza that may be left at the foot of a page.
fn opening_rows(stanza: Stanza, depth: Int) -> Int {
  claim result >= 1 and (stanza.rows.size > depth or result == stanza.rows.size)

  if stanza.rows.size <= depth { return stanza.rows.size }
  for at in 1..=depth {
    if cost_of_cut(stanza.rows, at) == 0 { return at }
  }

  1
}

fn cut_up(stanza: Stanza, start: Spot, depth: Int) -> List<Piece> {
  require start.row < depth
  require stanza.rows.size > depth or start.row + stanza.rows.size <= depth
  claim result.size > 0 and result[0].at == start
  claim keeps_the_rules(result, stanza, depth)

  rows = stanza.rows
  var pieces = List<Piece>(), at = start, done = 0
  while at.row + rows.size - done > depth {
    end = done + best_cut(rows[done..], depth - at.row)
    pieces.push(Piece { at, rows: rows[done..end], is_continued: done > 0, continues: true })
    (at, done) = (Spot { page: at.page + 1, row: 0 }, end)
  }

  pieces.push(Piece { at, rows: rows[done..], is_continued: done > 0, continues: false })
  pieces
}

// How many rows to put on a page that can't hold them all.
fn best_cut(rows: [Row], room: Int) -> Int {
  require 1 <= room < rows.size
  claim 1 <= result <= room

  var best = room
  for at in reverse 1..room {
    if cost_of_cut(rows, at) < cost_of_cut(rows, best) { best = at }
  }

  best
}

// It's worst to part a line from its wrap, then from its step, and then to leave a line alone.
fn cost_of_cut(rows: [Row], at: Int) -> Int {
  if not rows[at].opens_line { return 3 }
  if rows[at].kind == :step { return 2 }
  if is_one_line(rows[..at]) or is_one_line(rows[at..]) { 1 } else { 0 }
}

fn is_one_line(rows: [Row]) -> Bool { rows[0].source == rows[rows.size - 1].source }
