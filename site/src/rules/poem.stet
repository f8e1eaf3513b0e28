// Takes one poem all the way from what was typed to its pages.
import ./arrows { are_wraps_distinct, keeps_arrows }
import ./collection { Entry }
import ./design { Design }
import ./page_rules {
  are_neighbors, has_no_empty_page, is_in_page_order, is_paged, opens_in_order, paged_is_in_order,
  paged_on, paged_skips_no_page, placed_is_laid, stanza_is_laid,
}
import ./paging { paginate }
import ./piece { Piece }
import ./setting { SetLine, set_lines }
import ./stanzas { Row, all_rows, has_opening, is_in_typed_order, rows_of, stanzas_of }
import ./verse { is_page_mark, marks_among, read_lines }

pub type SetPoem {
  pub readonly lines: List<SetLine>,
  pub readonly pieces: List<Piece>,
  pub readonly has_arrows: Bool,
  // How many of the typed rows are page marks, including any below the last line.
  pub readonly page_marks: Size,
}
  claim is_in_page_order(@pieces) and is_in_typed_order(@pieces.flat_map(piece => piece.rows))
  claim every line in @lines {
    has_opening(@pieces.flat_map(piece => piece.rows), line.source)
  }

pub fn set_poem(poem: Entry, design: Design) -> SetPoem {
  // These calls return, so a proof may rely on all that they claim.
  claim read_lines(poem.title, poem.text) returns _
  claim set_lines(read_lines(poem.title, poem.text), design) returns _
  claim result.lines == set_lines(read_lines(poem.title, poem.text), design)
  claim result.page_marks == marks_among(poem.text.lines())

  // The pages have every row of those lines, and keep the rules on stanzas and their marks.
  claim result.pieces.flat_map(piece => piece.rows) == result.lines.flat_map(rows_of)
  claim is_paged(result.pieces, design.depth())

  // However many page marks it has, and wherever they are, a reader meets no empty page in it.
  claim has_no_empty_page(result.pieces)

  // The pages are `paginate`'s, so its rules for headings and for where to cut hold here too.
  spec stanzas = stanzas_of(result.lines.flat_map(rows_of))
  claim result.pieces == paginate(stanzas, design.depth()).flat_map(placed => placed.pieces)

  // Wraps go without arrows just when they're off, and none can be taken for the poet's break.
  claim result.has_arrows
    == (design.has_wrap_arrows or not are_wraps_distinct(result.lines, design))

  lines = set_lines(read_lines(poem.title, poem.text), design)
  pieces = pieces_of(all_rows(lines), design.depth())
  proof paged_is_in_order(pieces, design.depth())
  proof paged_skips_no_page(pieces, design.depth())
  has_arrows = keeps_arrows(lines, design)
  page_marks = poem.text.lines().count(row => is_page_mark(row))
  SetPoem { lines, pieces, has_arrows, page_marks }
}

fn pieces_of(rows: [Row], depth: Int) -> List<Piece> {
  claim result.flat_map(piece => piece.rows) == rows
  claim is_paged(result, depth)
  claim result == paginate(stanzas_of(rows), depth).flat_map(placed => placed.pieces)

  stanzas = stanzas_of(rows)
  placements = paginate(stanzas, depth)
  var pieces = List<Piece>()
  for at, placed in placements {
    invariant pieces.flat_map(piece => piece.rows) == stanzas[..at].flat_map(stanza => stanza.rows)
    invariant is_paged(pieces, depth) and pieces.is_empty() == (at == 0)
    invariant if at > 0 { pieces.last() == placements[at - 1].pieces.last() }

    if pieces.last() is some(above) {
      proof placed_is_laid(above, placed.pieces, stanzas[at..], depth)
      prove are_neighbors(above, placed.pieces[0], depth)
    } else {
      proof stanza_is_laid(placed.pieces, stanzas[at].rows, depth)
    }

    proof paged_on(pieces, placed.pieces, depth)
    pieces.extend(placed.pieces)
  }

  pieces
}

// An empty poem has a page too, so that there's somewhere to see it as it's typed.
pub fn SetPoem.page_count(self) -> Size {
  claim result == @extent()

  (@pieces.last()?.at.page else 0) + 1
}

// The same count, for claims.
pub spec fn SetPoem.extent(self) -> Int {
  claim result >= 1 and every piece in @pieces { piece.at.page < result }

  if @pieces.is_empty() { 1 } else { @pieces[@pieces.size - 1].at.page + 1 }
}

// The page of the poem, from 0, that has this row of the editor, or else the last line above it.
pub fn SetPoem.page_of(self, source: Int) -> Size {
  claim if any line in @lines { line.source == source } {
    any piece in @pieces { piece.at.page == result and has_opening(piece.rows, source) }
  }

  proof opens_in_order(@pieces)
  piece = @pieces.last_where(it => it.rows.any(row => row.opens_line and row.source <= source))
    else return 0
  piece.at.page
}
