// Breaks a poem into pages around its stanzas. A page holds `depth` rows.
import ./cutting { cut_up, is_well_cut, keeps_the_rules, opening_rows, room_alone }
import ./piece { Piece, Spot }
import ./stanzas { Stanza, is_parted, is_unbroken }

part specs/paging

pub data Placed { pieces: List<Piece> } where pieces.size > 0

pub fn Placed.end(self) -> Spot {
  claim result.page == @last_page() and result.row == @end_row()

  last = @pieces[@pieces.size - 1]
  Spot { page: last.at.page, row: last.at.row + last.rows.size }
}

// A poem's stanzas, and where each is.
pub data Paged { stanzas: List<Stanza>, placed: List<Placed> }

pub fn paginate(take typed: List<Stanza>, depth: Int) -> Paged {
  require depth >= 1
  proved require every stanza in typed { is_unbroken(stanza.rows) }
  proved require every i in 1..typed.size { is_parted(typed[i - 1], typed[i]) }

  // The stanzas are as typed, except that a date which stays is parted from a heading under it.
  spec stanzas = result.stanzas
  spec placed = result.placed
  claim stanzas.flat_map(stanza => stanza.rows) == typed.flat_map(stanza => stanza.rows)
  claim every stanza in stanzas { is_unbroken(stanza.rows) }
  claim every i in 1..stanzas.size { is_rightly_parted(stanzas, placed, i, depth) }

  claim placed.size == stanzas.size
  claim every i in 0..stanzas.size { keeps_the_rules(placed[i].pieces, stanzas[i], depth) }
  claim every i in 1..stanzas.size {
    follows(placed[i].pieces[0].at, placed[i - 1], stanzas[i].gap)
  }

  // The poem begins at the top of a page, and turns to a new one only at a page mark or for want
  // of room.
  claim if stanzas.size > 0 { placed[0].pieces[0].at == Spot { page: 0, row: 0 } }
  claim every i in 1..stanzas.size {
    is_on_same_page(placed[i - 1], placed[i]) == may_stay(stanzas, placed, i, depth)
  }

  claim every i in 0..stanzas.size { is_well_cut(placed[i].pieces, stanzas[i].rows, depth) }

  // So without a mark, verse is never sent over the page when there's room for it,
  claim every i in 1..stanzas.size {
    has_room = placed[i - 1].end_row() + stanzas[i].gap + stanzas[i].rows.size <= depth
    if has_room and not stanzas[i].is_heading() {
      is_on_same_page(placed[i - 1], placed[i]) or stanzas[i].opens_page
    }
  }

  // nor parted from its heading when one page could hold both.
  claim every i in 1..stanzas.size {
    both_fit = stanzas[i - 1].rows.size + stanzas[i].gap + stanzas[i].rows.size <= depth
    is_heading = stanzas[i - 1].is_heading() and not is_kept_date(stanzas, placed, i - 1, depth)
    if both_fit and is_heading and not stanzas[i].is_heading() {
      is_on_same_page(placed[i - 1], placed[i]) or stanzas[i].opens_page
    }
  }

  // A date is never sent away from the verse above it when there's room for it there.
  claim every i in 1..stanzas.size {
    date = date_size(stanzas[i - 1], stanzas[i])
    if date > 0 and placed[i - 1].end_row() + date <= depth {
      is_on_same_page(placed[i - 1], placed[i]) and placed[i].pieces[0].rows.size >= date
    }
  }

  spec rows = typed.flat_map(stanza => stanza.rows)
  var parted = typed, laid = List<Placed>()
  while laid.size < parted.size {
    invariant laid.size <= parted.size
    invariant parted.flat_map(stanza => stanza.rows) == rows
    invariant every stanza in parted { is_unbroken(stanza.rows) }
    invariant every i in 1..parted.size { is_rightly_parted(parted, laid, i, depth) }
    invariant every i in 0..laid.size { keeps_the_rules(laid[i].pieces, parted[i], depth) }
    invariant every i in 0..laid.size { is_well_cut(laid[i].pieces, parted[i].rows, depth) }
    invariant every i in 1..laid.size { follows(laid[i].pieces[0].at, laid[i - 1], parted[i].gap) }
    invariant every i in 1..laid.size {
      is_on_same_page(laid[i - 1], laid[i]) == may_stay(parted, laid, i, depth)
    }

    invariant every i in 1..laid.size {
      date = date_size(parted[i - 1], parted[i])
      if date > 0 and laid[i - 1].end_row() + date <= depth { date == parted[i].rows.size }
    }

    at = laid.size
    var start = Spot { page: 0, row: 0 }
    if at > 0 {
      (end, date) = (laid[at - 1].end(), date_rows(parted[at - 1], parted[at]))
      if date > 0 and end.row + date <= depth {
        spec before = parted
        part_after(edit parted, at, date)
        prove every i in 0..at {
          room_needed(parted[i..], depth) == room_needed(before[i..], depth)
        } by {
          room_ends_at_verse(parted[i..], before[i..], at - 1 - i, depth)
        }

        start = end
      } else {
        start = start_after(end, parted[at..], depth)
      }
    }

    laid.push(Placed { pieces: cut_up(parted[at], start, depth) })
  }

  Paged { stanzas: parted, placed: laid }
}

fn date_rows(above: Stanza, below: Stanza) -> Int {
  claim result == date_size(above, below)

  is_under_verse = not above.is_heading() and below.gap == 0 and not below.opens_page
  var rows = 0
  while is_under_verse and below.rows.get(rows)?.kind == :epigraph { rows += 1 }
  rows
}

// Makes a stanza of any rows that follow the first `size` of this one.
fn part_after(edit stanzas: List<Stanza>, at: Int, size: Int) {
  require 0 <= at < stanzas.size and 1 <= size <= stanzas[at].rows.size
  claim stanzas.flat_map(stanza => stanza.rows) == (old stanzas).flat_map(stanza => stanza.rows)

  if size == stanzas[at].rows.size { return }
  rest = Stanza { gap: 0, opens_page: false, rows: stanzas[at].rows[size..] }
  stanzas[at].rows.truncate(size)
  stanzas.insert(at + 1, rest)
}

fn start_after(end: Spot, rest: [Stanza], depth: Int) -> Spot {
  require rest.size > 0 and depth >= 1
  claim result
    == if not rest[0].opens_page and end.row + rest[0].gap + room_needed(rest, depth) <= depth {
      Spot { page: end.page, row: end.row + rest[0].gap }
    } else {
      Spot { page: end.page + 1, row: 0 }
    }

  (stanza, row) = (rest[0], end.row + rest[0].gap)
  with_headings = rows_through_headings(rest, depth)
  wanted = max(opening_rows(stanza, depth), if with_headings <= depth { with_headings } else { 0 })
  stays = not stanza.opens_page and row + wanted <= depth
  if stays { Spot { ..end, row } } else { Spot { page: end.page + 1, row: 0 } }
}

// A heading shouldn't end a page, so it asks for room for the start of the verse under it too.
fn rows_through_headings(stanzas: [Stanza], depth: Int) -> Int {
  require stanzas.size > 0
  claim min(result, depth + 1) == min(room_together(stanzas, depth), depth + 1)

  var rows = 0
  for at, stanza in stanzas {
    invariant room_together(stanzas, depth)
      == rows
        + if at == stanzas.size {
          0
        } else {
          (if at > 0 { stanzas[at].gap } else { 0 }) + room_together(stanzas[at..], depth)
        }

    rows += (if at > 0 { stanza.gap } else { 0 }) + opening_rows(stanza, depth)
    is_before_mark = stanzas.get(at + 1) is some(next) and next.opens_page
    if not stanza.is_heading() or is_before_mark or rows > depth { break }
  }

  rows
}
