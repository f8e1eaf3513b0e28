// Cuts a stanza that's longer than a page, where that does least harm. A page holds `depth` rows.
import ./piece { Piece, Spot }
import ./stanzas { Row, is_turn_asked }

part specs/cutting

// The fewest rows of a stanza that may be left at the foot of a page.
pub fn opening_rows(rows: [Row], depth: Int) -> Int {
  require rows.size > 0
  claim result >= 1 and (rows.size > depth or result == rows.size)
  claim result == room_alone(rows, depth)

  if rows.size <= depth { return rows.size }
  for at in 1..=depth {
    if cost_of_cut(rows, at) == 0 { return at }
  }

  1
}

pub fn cut_up(rows: [Row], start: Spot, depth: Int) -> List<Piece> {
  require rows.size > 0 and start.row < depth
  require rows.size > depth or start.row + rows.size <= depth
  claim result.size > 0 and result[0].at == start
  claim keeps_the_rules(result, rows, depth)
  claim is_well_cut(result, rows, depth)

  var pieces = List<Piece>(), at = start, done = 0

  // A stanza that fits a page is never split, even at a page mark.
  while rows.size > depth and next_cut(rows[done..], depth - at.row) is some(cut) {
    invariant done == pieces.sum(piece => piece.rows.size) and is_well_cut(pieces, rows, depth)
    invariant every piece in pieces { has_no_mark(piece.rows) and not piece.is_date }

    // The pieces so far each fit a page of their own, and there's room to begin the next.
    invariant fill_pages(pieces, depth) and at.row < depth
    invariant if pieces.is_empty() {
      at == start
    } else {
      at.page == start.page + pieces.size
        and at.row == 0
        and pieces[0].at == start
        and rows.size > depth
    }

    end = done + cut
    pieces.push(Piece { at, rows: rows[done..end], is_continued: done > 0, continues: true })
    (at, done) = (Spot { page: at.page + 1, row: 0 }, end)
  }

  pieces.push(Piece { at, rows: rows[done..], is_continued: done > 0, continues: false })
  prove fill_pages(pieces, depth)
  prove pieces.flat_map(piece => piece.rows) == rows
  pieces
}

// How many rows come before the next turn, if they don't all go on this page.
fn next_cut(rows: [Row], room: Int) -> Int? {
  require room >= 1
  claim if result is some(cut) {
    1 <= cut <= room
      and cut < rows.size
      and has_no_mark(rows[..cut])
      and is_good_cut(rows, cut, room)
  } else {
    rows.size <= room and has_no_mark(rows)
  }

  for at in 1..min(room + 1, rows.size) {
    if is_turn_asked(rows[at - 1], rows[at]) { return at }
  }

  if rows.size > room { best_cut(rows, room) } else { none }
}

// How many rows to put on a page that can't hold them all.
fn best_cut(rows: [Row], room: Int) -> Int {
  require 1 <= room < rows.size
  claim 1 <= result <= room and is_best_cut(rows, result, room)

  var best = room
  for at in reverse 1..room {
    if cost_of_cut(rows, at) < cost_of_cut(rows, best) { best = at }
  }

  best
}

// It's worst to part a line from its wrap, then from its step, and then to leave a line alone.
// A cut that a page mark asks for is clean, wherever it is.
fn cost_of_cut(rows: [Row], at: Int) -> Int {
  require 1 <= at < rows.size
  claim result == harm_of_cut(rows, at)

  if is_turn_asked(rows[at - 1], rows[at]) { return 0 }
  if not rows[at].opens_line { return 3 }
  if rows[at].kind == :step { return 2 }
  if is_one_line(rows[..at]) or is_one_line(rows[at..]) { 1 } else { 0 }
}

fn is_one_line(rows: [Row]) -> Bool { rows[0].source == rows[rows.size - 1].source }
