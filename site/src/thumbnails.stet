// The whole book in miniature, with a stroke for each row, so that its shape shows at a glance.
import ./desk
import ./lettering { points, view_box }
import ./rules/book { Book }
import ./rules/contents { heading_rows }
import ./rules/design { Design }
import ./rules/length { Length }
import ./rules/spreads { is_left }
import ./rules/wrapping { Segment }

pub view Thumbnails() {
  task keep_in_sight {
    restart on desk.spread

    Window.scroll_into_view("spread-{desk.spread}")
  }

  <nav aria-label="Spreads">
    for spread in 0..=desk.book.last_spread() {
      folios = desk.book.folios_of(spread)
      <button
        id="spread-{spread}"
        class="plain thumbnail"
        aria-label="Turn to page {max(1, spread * 2)}"
        aria-current={if spread == desk.spread { "true" } else { "false" }}
        on.click={desk.turn_to(spread)}
      >
        for folio in folios { <Miniature folio={folio}/> }
      </button>
    }
  </nav>
}

view Miniature(folio: Int) {
  design = desk.book.design
  strokes = strokes_on(desk.book, folio)

  <svg class.left={is_left(folio)} viewBox={view_box(design, folio)} aria-hidden="true">
    for is_wrap in [false, true] {
      path = strokes.filter(stroke => stroke.is_wrap == is_wrap).map(stroke => stroke.path).join("")
      if not path.is_empty() { <path class.wrapped={is_wrap} d={path}/> }
    }
  </svg>
}

data Stroke { path: Text, is_wrap: Bool }

fn strokes_on(book: Book, folio: Int) -> List<Stroke> {
  design = book.design
  page = book.page(folio) else return []
  match page {
    :blank => []
    :title(set) => strokes_from(design.depth() / 4, set.title.map(row => row.segment), design)
    :notice(rows) | :dedication(rows) => rows.map(row => plain_stroke(row.segment, row.baseline))
    :contents(rows) => List.filled_by(rows.size, at => Stroke {
      path: path_of(rows[at].segment, design.baseline(heading_rows + at)),
      is_wrap: rows[at].segment.is_wrap and book.entries[rows[at].position].form() == :poem,
    })
    :body(position, _) => match book.entries[position].body {
      :poem(_) => book.pieces_on(folio).flat_map(piece => {
        strokes_from(piece.at.row, piece.rows.map(row => row.segment), design)
      })
      :part(rows) => rows.map(row => plain_stroke(row.segment, row.baseline))
      :prose(_) => book.prose_on(folio).map(placed => {
        plain_stroke(placed.row.segment, design.baseline(placed.at.row))
      })
    }
  }
}

fn strokes_from(first_row: Int, segments: [Segment], design: Design) -> List<Stroke> {
  var strokes = List<Stroke>()
  for at, segment in segments {
    path = path_of(segment, design.baseline(first_row + at))
    strokes.push(Stroke { path, is_wrap: segment.is_wrap })
  }

  strokes
}

// It's never red, since the page may turn such a row wherever it likes.
fn plain_stroke(segment: Segment, y: Length) -> Stroke {
  Stroke { path: path_of(segment, y), is_wrap: false }
}

fn path_of(segment: Segment, y: Length) -> Text {
  "M{points(segment.x)} {points(y)}h{points(segment.width)}"
}
