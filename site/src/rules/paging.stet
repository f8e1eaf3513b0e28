// Breaks a poem into pages around its stanzas. A page holds `depth` rows.
import ./stanzas { Row, Stanza, is_parted, is_turn_asked, is_unbroken }

// A page of the poem and a row of that page, both from 0.
pub data Spot { page: Size, row: Size }

// What a stanza has on one page.
pub data Piece { at: Spot, rows: List<Row>, is_continued: Bool, continues: Bool }

pub data Placed { pieces: List<Piece> } where pieces.size > 0

pub fn Placed.end(self) -> Spot {
  claim result.page == @last_page() and result.row == @end_row()

  last = @pieces[@pieces.size - 1]
  Spot { page: last.at.page, row: last.at.row + last.rows.size }
}

spec fn Placed.last_page(self) -> Int { @pieces[@pieces.size - 1].at.page }

spec fn Placed.end_row(self) -> Int {
  last = @pieces[@pieces.size - 1]
  last.at.row + last.rows.size
}

// A poem's stanzas, and where each is.
pub data Paged { stanzas: List<Stanza>, placed: List<Placed> }

pub fn paginate(take typed: List<Stanza>, depth: Int) -> Paged {
  require depth >= 1
  proved require every stanza in typed { is_unbroken(stanza.rows) }
  proved require every i in 1..typed.size { is_parted(typed[i - 1], typed[i]) }

  // The stanzas are as typed, except that a date which stays is parted from a heading under it.
  spec stanzas = result.stanzas
  spec placed = result.placed
  claim stanzas.flat_map(stanza => stanza.rows) == typed.flat_map(stanza => stanza.rows)
  claim every stanza in stanzas { is_unbroken(stanza.rows) }
  claim every i in 1..stanzas.size { is_rightly_parted(stanzas, placed, i, depth) }

  claim placed.size == stanzas.size
  claim every i in 0..stanzas.size { keeps_the_rules(placed[i].pieces, stanzas[i], depth) }
  claim every i in 1..stanzas.size {
    follows(placed[i].pieces[0].at, placed[i - 1], stanzas[i].gap)
  }

  // The poem begins at the top of a page, and turns to a new one only at a page mark or for want
  // of room.
  claim if stanzas.size > 0 { placed[0].pieces[0].at == Spot { page: 0, row: 0 } }
  claim every i in 1..stanzas.size {
    is_on_same_page(placed[i - 1], placed[i]) == may_stay(stanzas, placed, i, depth)
  }

  claim every i in 0..stanzas.size { is_well_cut(placed[i].pieces, stanzas[i].rows, depth) }

  // So without a mark, verse is never sent over the page when there's room for it,
  claim every i in 1..stanzas.size {
    has_room = placed[i - 1].end_row() + stanzas[i].gap + stanzas[i].rows.size <= depth
    if has_room and not stanzas[i].is_heading() {
      is_on_same_page(placed[i - 1], placed[i]) or stanzas[i].opens_page
    }
  }

  // nor parted from its heading when one page could hold both.
  claim every i in 1..stanzas.size {
    both_fit = stanzas[i - 1].rows.size + stanzas[i].gap + stanzas[i].rows.size <= depth
    is_heading = stanzas[i - 1].is_heading() and not is_kept_date(stanzas, placed, i - 1, depth)
    if both_fit and is_heading and not stanzas[i].is_heading() {
      is_on_same_page(placed[i - 1], placed[i]) or stanzas[i].opens_page
    }
  }

  // A date is never sent away from the verse above it when there's room for it there.
  claim every i in 1..stanzas.size {
    date = date_size(stanzas[i - 1], stanzas[i])
    if date > 0 and placed[i - 1].end_row() + date <= depth {
      is_on_same_page(placed[i - 1], placed[i]) and placed[i].pieces[0].rows.size >= date
    }
  }

  spec rows = typed.flat_map(stanza => stanza.rows)
  var parted = typed, laid = List<Placed>()
  while laid.size < parted.size {
    invariant laid.size <= parted.size
    invariant parted.flat_map(stanza => stanza.rows) == rows
    invariant every stanza in parted { is_unbroken(stanza.rows) }
    invariant every i in 1..parted.size { is_rightly_parted(parted, laid, i, depth) }
    invariant every i in 0..laid.size { keeps_the_rules(laid[i].pieces, parted[i], depth) }
    invariant every i in 0..laid.size { is_well_cut(laid[i].pieces, parted[i].rows, depth) }
    invariant every i in 1..laid.size { follows(laid[i].pieces[0].at, laid[i - 1], parted[i].gap) }
    invariant every i in 1..laid.size {
      is_on_same_page(laid[i - 1], laid[i]) == may_stay(parted, laid, i, depth)
    }

    invariant every i in 1..laid.size {
      date = date_size(parted[i - 1], parted[i])
      if date > 0 and laid[i - 1].end_row() + date <= depth { date == parted[i].rows.size }
    }

    at = laid.size
    var start = Spot { page: 0, row: 0 }
    if at > 0 {
      (end, date) = (laid[at - 1].end(), date_rows(parted[at - 1], parted[at]))
      if date > 0 and end.row + date <= depth {
        spec before = parted
        part_after(edit parted, at, date)
        prove every i in 0..at {
          room_needed(parted[i..], depth) == room_needed(before[i..], depth)
        } by {
          room_ends_at_verse(parted[i..], before[i..], at - 1 - i, depth)
        }

        start = end
      } else {
        start = start_after(end, parted[at..], depth)
      }
    }

    laid.push(Placed { pieces: cut_up(parted[at], start, depth) })
  }

  Paged { stanzas: parted, placed: laid }
}

pub spec fn keeps_the_rules(pieces: [Piece], stanza: Stanza, depth: Int) -> Bool {
  has_every_row = pieces.flat_map(piece => piece.rows) == stanza.rows
  is_whole_if_it_fits = stanza.rows.size > depth or pieces.size == 1
  is_marked_where_split = every i, piece in pieces {
    piece.is_continued == (i > 0) and piece.continues == (i < pieces.size - 1)
  }

  is_cut_at_marks = stanza.rows.size <= depth or every piece in pieces { has_no_mark(piece.rows) }
  has_every_row
    and is_whole_if_it_fits
    and is_marked_where_split
    and is_cut_at_marks
    and fill_pages(pieces, depth)
}

spec fn has_no_mark(rows: [Row]) -> Bool {
  every i in 1..rows.size { not is_turn_asked(rows[i - 1], rows[i]) }
}

// Each piece fits its page, and is at the top of the page after the last.
spec fn fill_pages(pieces: [Piece], depth: Int) -> Bool {
  every i, piece in pieces {
    fits = piece.rows.size > 0 and piece.at.row + piece.rows.size <= depth
    fits and (i == 0 or (piece.at.page == pieces[0].at.page + i and piece.at.row == 0))
  }
}

// A stanza begins after its whole gap, or at the top of the next page.
spec fn follows(start: Spot, above: Placed, gap: Int) -> Bool {
  if start.page == above.last_page() { return start.row == above.end_row() + gap }
  start.page == above.last_page() + 1 and start.row == 0
}

spec fn is_on_same_page(above: Placed, below: Placed) -> Bool {
  below.pieces[0].at.page == above.last_page()
}

// A date is the `~` lines that are directly under verse, with no blank row or page mark between.
spec fn date_size(above: Stanza, below: Stanza) -> Int {
  if above.is_heading() or below.gap > 0 or below.opens_page { return 0 }
  below.rows.find_where(row => row.kind != :epigraph) else below.rows.size
}

spec fn is_kept_date(stanzas: [Stanza], placed: [Placed], i: Int, depth: Int) -> Bool {
  1 <= i < stanzas.size
    and i <= placed.size
    and date_size(stanzas[i - 1], stanzas[i]) == stanzas[i].rows.size
    and placed[i - 1].end_row() + stanzas[i].rows.size <= depth
}

spec fn may_stay(stanzas: [Stanza], placed: [Placed], i: Int, depth: Int) -> Bool {
  require 1 <= i < stanzas.size and i <= placed.size

  has_room = placed[i - 1].end_row() + stanzas[i].gap + room_needed(stanzas[i..], depth) <= depth
  (has_room and not stanzas[i].opens_page) or is_kept_date(stanzas, placed, i, depth)
}

spec fn is_rightly_parted(stanzas: [Stanza], placed: [Placed], i: Int, depth: Int) -> Bool {
  require 1 <= i < stanzas.size

  is_after_date = i <= placed.size and is_kept_date(stanzas, placed, i - 1, depth)
  is_parted(stanzas[i - 1], stanzas[i])
    or (is_after_date and is_date_end(stanzas[i - 1], stanzas[i]))
}

// A `~` line has a heading directly under it.
spec fn is_date_end(above: Stanza, below: Stanza) -> Bool {
  (last, first) = (above.rows[above.rows.size - 1], below.rows[0])
  last.kind == :epigraph
    and first.kind != :epigraph
    and is_unbroken([last, first])
    and below.gap == 0
    and not below.opens_page
}

// The rows that the first of these stanzas needs at the foot of a page. A heading needs room for
// what's under it too, unless no page could hold that much, or a page mark parts them.
spec fn room_needed(stanzas: [Stanza], depth: Int) -> Int {
  require stanzas.size > 0

  together = room_together(stanzas, depth)
  if together <= depth { together } else { room_alone(stanzas[0], depth) }
}

spec fn room_together(stanzas: [Stanza], depth: Int) -> Int {
  require stanzas.size > 0
  claim result >= room_alone(stanzas[0], depth)

  alone = room_alone(stanzas[0], depth)
  if stanzas.size == 1 or not stanzas[0].is_heading() or stanzas[1].opens_page { return alone }
  alone + stanzas[1].gap + room_together(stanzas[1..], depth)
}

// The room that's needed doesn't depend on anything under the first verse.
proof fn room_ends_at_verse(these: [Stanza], those: [Stanza], verse: Int, depth: Int) {
  require 0 <= verse < min(these.size, those.size) and not these[verse].is_heading()
  require every i in 0..=verse { these[i] == those[i] }
  claim room_together(these, depth) == room_together(those, depth)

  if verse > 0 { room_ends_at_verse(these[1..], those[1..], verse - 1, depth) }
}

// All of a stanza that fits a page. A longer one needs its rows as far as the first clean cut, or
// just one if a page has no such cut.
spec fn room_alone(stanza: Stanza, depth: Int) -> Int {
  claim result >= 1

  if stanza.rows.size <= depth { stanza.rows.size } else { first_clean_cut(stanza.rows, 1, depth) }
}

spec fn first_clean_cut(rows: [Row], from: Int, depth: Int) -> Int {
  require from >= 1 and depth < rows.size
  decreases depth + 1 - from
  claim result >= 1

  if from > depth { return 1 }
  if harm_of_cut(rows, from) == 0 { from } else { first_clean_cut(rows, from + 1, depth) }
}

// But for a page mark, a page is turned only if the rest of the stanza won't fit, and then at the
// best place on it.
spec fn is_well_cut(pieces: [Piece], rows: [Row], depth: Int) -> Bool {
  every i, piece in pieces {
    done = pieces[..i].sum(it => it.rows.size)
    if piece.continues {
      0 <= done <= rows.size and is_good_cut(rows[done..], piece.rows.size, depth - piece.at.row)
    }
  }
}

spec fn is_good_cut(rows: [Row], cut: Int, room: Int) -> Bool {
  is_at_mark = 1 <= cut < rows.size and is_turn_asked(rows[cut - 1], rows[cut])
  is_at_mark or is_best_cut(rows, cut, room)
}

// Of the cuts that there's room for, it does the least harm, and of those it's the lowest.
spec fn is_best_cut(rows: [Row], cut: Int, room: Int) -> Bool {
  opaque
  1 <= cut <= room < rows.size and every other in 1..=room {
    (harm, other_harm) = (harm_of_cut(rows, cut), harm_of_cut(rows, other))
    harm < other_harm or (harm == other_harm and cut >= other)
  }
}

spec fn harm_of_cut(rows: [Row], at: Int) -> Int {
  require 1 <= at < rows.size

  is_line_alone =
    rows[0].source == rows[at - 1].source or rows[at].source == rows[rows.size - 1].source
  if is_turn_asked(rows[at - 1], rows[at]) { return 0 }
  if rows[at].segment.is_wrap { return 3 }
  if rows[at].kind == :step { return 2 }
  if is_line_alone { 1 } else { 0 }
}

fn date_rows(above: Stanza, below: Stanza) -> Int {
  claim result == date_size(above, below)

  is_under_verse = not above.is_heading() and below.gap == 0 and not below.opens_page
  var rows = 0
  while is_under_verse and below.rows.get(rows)?.kind == :epigraph { rows += 1 }
  rows
}

// Makes a stanza of any rows that follow the first `size` of this one.
fn part_after(edit stanzas: List<Stanza>, at: Int, size: Int) {
  require 0 <= at < stanzas.size and 1 <= size <= stanzas[at].rows.size
  claim stanzas.flat_map(stanza => stanza.rows) == (old stanzas).flat_map(stanza => stanza.rows)

  if size == stanzas[at].rows.size { return }
  rest = Stanza { gap: 0, opens_page: false, rows: stanzas[at].rows[size..] }
  stanzas[at].rows.truncate(size)
  stanzas.insert(at + 1, rest)
}

fn start_after(end: Spot, rest: [Stanza], depth: Int) -> Spot {
  require rest.size > 0 and depth >= 1
  claim result
    == if not rest[0].opens_page and end.row + rest[0].gap + room_needed(rest, depth) <= depth {
      Spot { page: end.page, row: end.row + rest[0].gap }
    } else {
      Spot { page: end.page + 1, row: 0 }
    }

  (stanza, row) = (rest[0], end.row + rest[0].gap)
  with_headings = rows_through_headings(rest, depth)
  wanted = max(opening_rows(stanza, depth), if with_headings <= depth { with_headings } else { 0 })
  stays = not stanza.opens_page and row + wanted <= depth
  if stays { Spot { ..end, row } } else { Spot { page: end.page + 1, row: 0 } }
}

// A heading shouldn't end a page, so it asks for room for the start of the verse under it too.
fn rows_through_headings(stanzas: [Stanza], depth: Int) -> Int {
  require stanzas.size > 0
  claim min(result, depth + 1) == min(room_together(stanzas, depth), depth + 1)

  var rows = 0
  for at, stanza in stanzas {
    invariant room_together(stanzas, depth)
      == rows
        + if at == stanzas.size {
          0
        } else {
          (if at > 0 { stanzas[at].gap } else { 0 }) + room_together(stanzas[at..], depth)
        }

    rows += (if at > 0 { stanza.gap } else { 0 }) + opening_rows(stanza, depth)
    is_before_mark = stanzas.get(at + 1) is some(next) and next.opens_page
    if not stanza.is_heading() or is_before_mark or rows > depth { break }
  }

  rows
}

// The fewest rows of a stanza that may be left at the foot of a page.
fn opening_rows(stanza: Stanza, depth: Int) -> Int {
  claim result >= 1 and (stanza.rows.size > depth or result == stanza.rows.size)
  claim result == room_alone(stanza, depth)

  if stanza.rows.size <= depth { return stanza.rows.size }
  for at in 1..=depth {
    if cost_of_cut(stanza.rows, at) == 0 { return at }
  }

  1
}

fn cut_up(stanza: Stanza, start: Spot, depth: Int) -> List<Piece> {
  require start.row < depth
  require stanza.rows.size > depth or start.row + stanza.rows.size <= depth
  claim result.size > 0 and result[0].at == start
  claim keeps_the_rules(result, stanza, depth)
  claim is_well_cut(result, stanza.rows, depth)

  rows = stanza.rows
  var pieces = List<Piece>(), at = start, done = 0

  // A stanza that fits a page is never split, even at a page mark.
  while rows.size > depth and next_cut(rows[done..], depth - at.row) is some(cut) {
    invariant done == pieces.sum(piece => piece.rows.size) and is_well_cut(pieces, rows, depth)
    invariant every piece in pieces { has_no_mark(piece.rows) }
    invariant fill_pages(pieces, depth) and at.row < depth
    invariant if pieces.is_empty() {
      at == start
    } else {
      at.page == start.page + pieces.size
        and at.row == 0
        and pieces[0].at == start
        and rows.size > depth
    }

    end = done + cut
    pieces.push(Piece { at, rows: rows[done..end], is_continued: done > 0, continues: true })
    (at, done) = (Spot { page: at.page + 1, row: 0 }, end)
  }

  pieces.push(Piece { at, rows: rows[done..], is_continued: done > 0, continues: false })
  pieces
}

// How many rows come before the next turn, if they don't all go on this page.
fn next_cut(rows: [Row], room: Int) -> Int? {
  require room >= 1
  claim if result is some(cut) {
    1 <= cut <= room
      and cut < rows.size
      and has_no_mark(rows[..cut])
      and is_good_cut(rows, cut, room)
  } else {
    rows.size <= room and has_no_mark(rows)
  }

  for at in 1..min(room + 1, rows.size) {
    if is_turn_asked(rows[at - 1], rows[at]) { return at }
  }

  if rows.size > room { best_cut(rows, room) } else { none }
}

// How many rows to put on a page that can't hold them all.
fn best_cut(rows: [Row], room: Int) -> Int {
  require 1 <= room < rows.size
  claim 1 <= result <= room and is_best_cut(rows, result, room)

  var best = room
  for at in reverse 1..room {
    if cost_of_cut(rows, at) < cost_of_cut(rows, best) { best = at }
  }

  best
}

// It's worst to part a line from its wrap, then from its step, and then to leave a line alone.
// A cut that a page mark asks for is clean, wherever it is.
fn cost_of_cut(rows: [Row], at: Int) -> Int {
  require 1 <= at < rows.size
  claim result == harm_of_cut(rows, at)

  if is_turn_asked(rows[at - 1], rows[at]) { return 0 }
  if not rows[at].opens_line { return 3 }
  if rows[at].kind == :step { return 2 }
  if is_one_line(rows[..at]) or is_one_line(rows[at..]) { 1 } else { 0 }
}

fn is_one_line(rows: [Row]) -> Bool { rows[0].source == rows[rows.size - 1].source }
