// Gathers a poem's rows into stanzas.
import ./setting { SetLine }
import ./verse { Kind }
import ./wrapping { Segment }

// One row of a page. It `opens_line` if it has the first words of the poet's line.
pub type Row {
  pub readonly source: Size,
  pub readonly page_marks: Size,
  pub readonly kind: Kind,
  pub readonly number: Int,
  pub readonly opens_line: Bool,
  pub readonly segment: Segment,
} where page_marks <= source
  // The poet's break is never marked as the page's, nor the page's as the poet's.
  claim @segment.is_wrap != @opens_line

// The verse between blank rows, of which `gap` come before it, with any directions inside it. A
// title, a section heading or an epigraph is no part of that, and is kept as a stanza of its own.
// It `opens_page` if a page mark before it asks for that.
pub data Stanza { gap: Size, opens_page: Bool, rows: List<Row> } where rows.size > 0

pub fn Stanza.is_heading(self) -> Bool {
  claim result == every row in @rows { row.kind is :title | :section | :epigraph }

  not @rows.any(row => row.kind.is_in_stanza)
}

pub fn rows_of(line: SetLine) -> List<Row> {
  claim result.map(row => row.segment) == line.segments
  claim every i, row in result {
    is_of_line = row.source == line.source and row.kind == line.kind and row.number == line.number
    is_of_line and row.page_marks == line.page_marks and row.opens_line == (i == 0)
  }

  (source, page_marks, kind, number) = (line.source, line.page_marks, line.kind, line.number)
  var rows = List<Row>()
  for at, segment in line.segments {
    rows.push(Row { source, page_marks, kind, number, opens_line: at == 0, segment })
  }

  rows
}

pub fn all_rows(lines: [SetLine]) -> List<Row> {
  proved require every later in 0..lines.size {
    every earlier in 0..later { lines[earlier].source < lines[later].source }
  }

  claim result == lines.flat_map(rows_of)
  claim is_in_typed_order(result)
  claim every line in lines { has_opening(result, line.source) }

  var rows = List<Row>()
  for line in lines {
    spec before = rows.size
    rows.append(rows_of(line))
    prove rows[before].opens_line and rows[before].source == line.source
  }

  rows
}

// A line opens after every row of the lines that were typed above it, and before all the rest.
pub spec fn is_in_typed_order(rows: [Row]) -> Bool {
  every later in 0..rows.size {
    every earlier in 0..later {
      not rows[later].opens_line or rows[earlier].source < rows[later].source
    }
  }
}

pub spec fn has_opening(rows: [Row], source: Int) -> Bool {
  any row in rows { row.opens_line and row.source == source }
}

pub fn stanzas_of(rows: [Row]) -> List<Stanza> {
  claim result.flat_map(stanza => stanza.rows) == rows

  // No stanza break is lost.
  claim every stanza in result { is_unbroken(stanza.rows) }

  // None is added, and each keeps its depth and its page mark.
  claim every i in 1..result.size { is_parted(result[i - 1], result[i]) }

  var stanzas = List<Stanza>(), done = 0
  while done < rows.size {
    end = stanza_end(rows, done)
    gap = if stanzas.last() is some(above) { gap_between(above.last_row(), rows[done]) } else { 0 }
    opens_page = stanzas.last() is some(above) and is_turn_asked(above.last_row(), rows[done])
    stanzas.push(Stanza { gap, opens_page, rows: rows[done..end] })
    done = end
  }

  stanzas
}

pub spec fn is_unbroken(rows: [Row]) -> Bool {
  every i in 1..rows.size { not is_break(rows[i - 1], rows[i]) }
}

pub spec fn is_parted(above: Stanza, below: Stanza) -> Bool {
  (last, first) = (above.last_row(), below.rows[0])
  is_break(last, first)
    and below.gap == gap_between(last, first)
    and below.opens_page == is_turn_asked(last, first)
}

fn Stanza.last_row(self) -> read Row { @rows[@rows.size - 1] }

fn stanza_end(rows: [Row], start: Size) -> Size {
  require start < rows.size
  claim start < result <= rows.size and is_unbroken(rows[start..result])
  claim result == rows.size or is_break(rows[result - 1], rows[result])

  var end = start + 1
  while end < rows.size and not is_break(rows[end - 1], rows[end]) { end += 1 }
  end
}

fn is_break(above: Row, below: Row) -> Bool {
  claim if above.kind.is_in_stanza and below.kind.is_in_stanza {
    result == (below.source - above.source - 1 > below.page_marks - above.page_marks)
  }

  claim if above.kind.is_in_stanza != below.kind.is_in_stanza { result }

  if gap_between(above, below) > 0 or above.kind.is_in_stanza != below.kind.is_in_stanza {
    return true
  }

  // Headings and epigraphs make no stanza, so a page mark may always part them.
  not above.kind.is_in_stanza and is_turn_asked(above, below)
}

// A page mark was typed between these rows. One that has only the title above it asks for nothing.
pub fn is_turn_asked(above: Row, below: Row) -> Bool {
  above.kind != :title and below.page_marks > above.page_marks
}

pub fn gap_between(above: Row, below: Row) -> Size {
  page_marks = below.page_marks - above.page_marks
  blank_rows = max(0, below.source - above.source - 1 - page_marks)
  if above.kind == :title and below.kind != :title { blank_rows + 1 } else { blank_rows }
}
