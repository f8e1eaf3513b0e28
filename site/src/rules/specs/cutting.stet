// What the claims on cutting a stanza mean.
part of cutting

pub spec fn keeps_the_rules(pieces: [Piece], rows: [Row], depth: Int) -> Bool {
  has_every_row = pieces.flat_map(piece => piece.rows) == rows
  is_whole_if_it_fits = rows.size > depth or pieces.size == 1
  is_marked_where_split = every i, piece in pieces {
    piece.is_continued == (i > 0) and piece.continues == (i < pieces.size - 1)
  }

  is_cut_at_marks = rows.size <= depth or every piece in pieces { has_no_mark(piece.rows) }
  has_every_row
    and is_whole_if_it_fits
    and is_marked_where_split
    and is_cut_at_marks
    and fill_pages(pieces, depth)
    and every piece in pieces { not piece.is_date }
}

spec fn has_no_mark(rows: [Row]) -> Bool {
  every i in 1..rows.size { not is_turn_asked(rows[i - 1], rows[i]) }
}

// Each piece fits its page, and is at the top of the page after the last.
spec fn fill_pages(pieces: [Piece], depth: Int) -> Bool {
  every i, piece in pieces {
    fits = piece.rows.size > 0 and piece.at.row + piece.rows.size <= depth
    fits and (i == 0 or (piece.at.page == pieces[0].at.page + i and piece.at.row == 0))
  }
}

// All of a stanza that fits a page. A longer one needs its rows as far as the first clean cut, or
// just one if a page has no such cut.
pub spec fn room_alone(rows: [Row], depth: Int) -> Int {
  claim result >= min(1, rows.size)

  if rows.size <= depth { rows.size } else { first_clean_cut(rows, 1, depth) }
}

spec fn first_clean_cut(rows: [Row], from: Int, depth: Int) -> Int {
  require from >= 1 and depth < rows.size
  decreases depth + 1 - from
  claim result >= 1

  if from > depth { return 1 }
  if harm_of_cut(rows, from) == 0 { from } else { first_clean_cut(rows, from + 1, depth) }
}

// But for a page mark, a page is turned only if the rest of the stanza won't fit, and then at the
// best place on it.
pub spec fn is_well_cut(pieces: [Piece], rows: [Row], depth: Int) -> Bool {
  every i, piece in pieces {
    done = pieces[..i].sum(it => it.rows.size)
    if piece.continues {
      0 <= done <= rows.size and is_good_cut(rows[done..], piece.rows.size, depth - piece.at.row)
    }
  }
}

spec fn is_good_cut(rows: [Row], cut: Int, room: Int) -> Bool {
  is_at_mark = 1 <= cut < rows.size and is_turn_asked(rows[cut - 1], rows[cut])
  is_at_mark or is_best_cut(rows, cut, room)
}

// Of the cuts that there's room for, it does the least harm, and of those it's the lowest.
spec fn is_best_cut(rows: [Row], cut: Int, room: Int) -> Bool {
  opaque
  1 <= cut <= room < rows.size and every other in 1..=room {
    (harm, other_harm) = (harm_of_cut(rows, cut), harm_of_cut(rows, other))
    harm < other_harm or (harm == other_harm and cut >= other)
  }
}

spec fn harm_of_cut(rows: [Row], at: Int) -> Int {
  require 1 <= at < rows.size

  is_line_alone =
    rows[0].source == rows[at - 1].source or rows[at].source == rows[rows.size - 1].source
  if is_turn_asked(rows[at - 1], rows[at]) { return 0 }
  if rows[at].segment.is_wrap { return 3 }
  if rows[at].kind == :step { return 2 }
  if is_line_alone { 1 } else { 0 }
}
