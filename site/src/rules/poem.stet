// Takes one poem all the way from what was typed to its pages.
import ./collection { Poem }
import ./design { Design }
import ./paging { Piece, paginate }
import ./setting { SetLine, set_lines }
import ./stanzas { Row, rows_of, stanzas_of }
import ./verse { read_lines }

pub data SetPoem { key id: Int, name: Text, lines: List<SetLine>, pieces: List<Piece> }

pub fn set_poem(poem: Poem, design: Design) -> SetPoem {
  claim result.pieces.flat_map(piece => piece.rows) == result.lines.flat_map(rows_of)

  lines = set_lines(read_lines(poem.title, poem.text), design)
  pieces = pieces_of(lines.flat_map(rows_of), design.depth())
  SetPoem { id: poem.id, name: poem.name(), lines, pieces }
}

fn pieces_of(rows: [Row], depth: Int) -> List<Piece> {
  claim result.flat_map(piece => piece.rows) == rows

  stanzas = stanzas_of(rows)
  var pieces = List<Piece>()
  for at, placed in paginate(stanzas, depth) {
    invariant pieces.flat_map(piece => piece.rows) == stanzas[..at].flat_map(stanza => stanza.rows)

    pieces.extend(placed.pieces)
  }

  pieces
}

// An empty poem has a page too, so that there's somewhere to see it as it's typed.
pub fn SetPoem.page_count(self) -> Size { (@pieces.last()?.at.page else 0) + 1 }

// The page of the poem, from 0, that has this row of the editor, or else the last line above it.
pub fn SetPoem.page_of(self, source: Int) -> Size {
  piece = @pieces.last_where(it => it.rows.any(row => row.opens_line and row.source <= source))
    else return 0
  piece.at.page
}
