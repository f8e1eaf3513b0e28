// Takes a piece of prose from what was typed to its pages. A page holds `depth` rows.
import ./collection { Entry }
import ./design { Design }
import ./paragraphs { ProseRow, is_between_margins, read_paragraphs, rows_of, words_in }
import ./piece { Spot }
import ./place { title_source }

// A shorter page couldn't hold a paragraph of three rows, which has no good place for a turn.
const least_careful_depth = 3

pub data PlacedRow { at: Spot, row: ProseRow }

pub type SetProse { pub readonly rows: List<PlacedRow> }
  claim are_in_page_order(@rows)

pub fn set_prose(prose: Entry, design: Design) -> SetProse {
  // The pages have every word once and in order, and none is in a margin.
  claim read_paragraphs(prose.title, prose.text) returns _
  spec paragraphs = read_paragraphs(prose.title, prose.text)
  claim result.rows.flat_map(placed => words_in(placed.row))
    == paragraphs.flat_map(paragraph => paragraph.words)
  claim every placed in result.rows {
    is_between_margins(placed.row, design) and placed.at.row < design.depth()
  }

  // The rows are those of its paragraphs, and keep the rules on blank rows and page turns.
  spec all = paragraphs.flat_map(paragraph => rows_of(paragraph, design))
  claim is_well_paged(result.rows, all, design.depth())

  var rows = List<ProseRow>()
  for at, paragraph in read_paragraphs(prose.title, prose.text) {
    invariant rows.flat_map(words_in) == paragraphs[..at].flat_map(it => it.words)

    rows.append(rows_of(paragraph, design))
  }

  SetProse { rows: place_rows(rows, design.depth()) }
}

spec fn is_well_paged(placed: [PlacedRow], rows: [ProseRow], depth: Int) -> Bool {
  placed.map(it => it.row) == rows
    and (every i in 0..placed.size { is_in_place(placed, rows, i, depth) })
    and (depth < 3 or every i in 0..placed.size { not is_left_alone(placed, i) })
}

// A row comes after all the blank rows above it, unless it's at the top of a page for want of room.
spec fn is_in_place(placed: [PlacedRow], rows: [ProseRow], i: Int, depth: Int) -> Bool {
  require 0 <= i < placed.size <= rows.size

  (page, free) = if i == 0 { (0, 0) } else { (placed[i - 1].at.page, placed[i - 1].at.row + 1) }
  row = free + blank_rows(rows, i)
  at = placed[i].at
  if at.page == page and at.row == row { return row < depth }

  // No good turn was to be had any lower.
  at.page == (if i == 0 { 0 } else { page + 1 })
    and at.row == 0
    and (depth < 3 or i == 0 or is_good_turn(rows, i))
    and every end in i + 1..=rows.size {
      if depth < 3 or is_good_turn(rows, end) { row + end - i > depth }
    }
}

// As many as were typed, and one more under the title.
spec fn blank_rows(rows: [ProseRow], i: Int) -> Int {
  require 0 <= i < rows.size

  if i == 0 { return max(0, rows[0].source - 1) }
  (above, below) = (rows[i - 1].source, rows[i].source)
  max(0, below - above - 1) + if above == 0 and below != 0 { 1 } else { 0 }
}

// A turn before this row is between paragraphs, or has two rows of its paragraph on each side.
spec fn is_good_turn(rows: [ProseRow], i: Int) -> Bool {
  not goes_on(rows, i) or (goes_on(rows, i - 1) and goes_on(rows, i + 1))
}

spec fn goes_on(rows: [ProseRow], i: Int) -> Bool {
  0 < i < rows.size and rows[i - 1].source == rows[i].source
}

// Its paragraph has other rows, and neither of those beside it is on its page.
spec fn is_left_alone(placed: [PlacedRow], i: Int) -> Bool {
  require 0 <= i < placed.size

  is_kin_above = i > 0 and placed[i - 1].row.source == placed[i].row.source
  is_kin_below = i + 1 < placed.size and placed[i + 1].row.source == placed[i].row.source
  (is_kin_above or is_kin_below)
    and not (is_kin_above and placed[i - 1].at.page == placed[i].at.page)
    and not (is_kin_below and placed[i + 1].at.page == placed[i].at.page)
}

pub spec fn are_in_page_order(placed: [PlacedRow]) -> Bool {
  every later in 0..placed.size {
    every earlier in 0..later { placed[earlier].at.page <= placed[later].at.page }
  }
}

fn place_rows(rows: [ProseRow], depth: Int) -> List<PlacedRow> {
  require depth >= 1
  claim is_well_paged(result, rows, depth) and are_in_page_order(result)
  claim result.flat_map(placed => words_in(placed.row)) == rows.flat_map(words_in)

  var placed = List<PlacedRow>(), free = Spot { page: 0, row: 0 }
  for i, row in rows {
    invariant if i == 0 {
      free.page == 0 and free.row == 0
    } else {
      free.page == placed[i - 1].at.page and free.row == placed[i - 1].at.row + 1
    }

    // A row that can't begin a page has had room kept for it.
    invariant if depth >= 3 and not is_good_turn(rows, i) {
      free.row + (if is_good_turn(rows, i + 1) { 1 } else { 2 }) <= depth
    }

    wanted = free.row + gap_above(rows, i)
    at = if wanted + rows_kept_together(rows, i, depth) <= depth {
      Spot { ..free, row: wanted }
    } else {
      // Blank rows at the very start mustn't cost a page with nothing on it.
      Spot { page: if i == 0 { 0 } else { free.page + 1 }, row: 0 }
    }

    placed.push(PlacedRow { at, row })
    free = Spot { ..at, row: at.row + 1 }
  }

  proof none_is_left_alone(placed, rows, depth)
  placed
}

proof fn none_is_left_alone(placed: [PlacedRow], rows: [ProseRow], depth: Int) {
  require placed.map(it => it.row) == rows
  require every i in 0..placed.size { is_in_place(placed, rows, i, depth) }
  claim depth < 3 or every i in 0..placed.size { not is_left_alone(placed, i) }
}

fn gap_above(rows: [ProseRow], i: Size) -> Size {
  require i < rows.size
  claim result == blank_rows(rows, i)

  above = if i == 0 { title_source } else { rows[i - 1].source }
  is_under_title = i > 0 and above == title_source and rows[i].source != title_source
  max(0, rows[i].source - above - 1) + if is_under_title { 1 } else { 0 }
}

// How many rows from this one must go on its page, so that none is left alone.
fn rows_kept_together(rows: [ProseRow], i: Size, depth: Int) -> Int {
  require i < rows.size
  claim 1 <= result <= 3 and i + result <= rows.size
  claim if depth < 3 { result == 1 } else { is_good_turn(rows, i + result) }
  claim every end in i + 1..i + result { not is_good_turn(rows, end) }

  if depth < least_careful_depth or not is_tied_to_next(rows, i) { return 1 }
  if is_tied_to_next(rows, i + 1) { 3 } else { 2 }
}

// A paragraph's first row stays with its second, and its last but one with its last.
fn is_tied_to_next(rows: [ProseRow], i: Size) -> Bool {
  require i < rows.size

  source = rows[i].source
  rows.get(i + 1)?.source == source
    and (rows.get(i - 1)?.source != source or rows.get(i + 2)?.source != source)
}

// An empty piece has a page too, as an empty poem does.
pub fn SetProse.page_count(self) -> Size {
  claim result == @extent()

  (@rows.last()?.at.page else 0) + 1
}

// The same count, for claims.
pub spec fn SetProse.extent(self) -> Int {
  claim result >= 1 and every placed in @rows { placed.at.page < result }

  if @rows.is_empty() { 1 } else { @rows[@rows.size - 1].at.page + 1 }
}

// The page of the piece, from 0, that has this paragraph's word of that number, from 1. For 0 it's
// the paragraph's first page, and for a blank row it's where the paragraph above has ended.
pub fn SetProse.page_of(self, source: Int, word: Int) -> Size {
  var page: Size = 0, passed = 0
  for placed in @rows {
    if placed.row.source > source or passed >= max(1, word) { break }
    if placed.row.source == source { passed += placed.row.segment.words.size }
    page = placed.at.page
  }

  page
}
