// Draws one page of the book, for the preview and for paper.
import ./lettering { Words, WrapArrow, points }
import ./rules/book { Book }
import ./rules/design { Design }
import ./rules/front_matter { ContentsRow, Display, heading_rows }
import ./rules/length { Length, millimeter }
import ./rules/paging { Piece }
import ./rules/spreads { is_left }
import ./rules/stanzas { Row }

pub view Sheet(book: Book, folio: Int) {
  page = book.page(folio) else return
  design = book.design
  size = "{points(design.page_width())} {points(design.page_height())}"

  // The origin is on the left margin, which is where lines are measured from.
  <svg
    class="sheet face-{design.face.name}"
    viewBox="{points(0 - design.left(folio))} 0 {size}"
    role="group"
    aria-label="Page {folio}"
  >
    match page {
      :blank => {}
      :title(title, author) => <TitlePage title={title} author={author} design={design}/>
      :contents(rows) => <Contents rows={rows} folios={book.folios} design={design}/>
      :verse(..) => {
        for at, piece in book.pieces_on(folio) key at {
          <Stanza piece={piece} design={design}/>
        }
        <Folio folio={folio} design={design}/>
      }
    }
  </svg>
}

view Stanza(piece: Piece, design: Design) {
  end = design.row_top(piece.at.row + piece.rows.size)

  <g class="stanza">
    if piece.is_continued {
      <text class="continuation" y={points(design.row_top(0) - 3 * millimeter)}>
        "[stanza continued]"
      </text>
    }
    for at, row in piece.rows key at {
      <VerseRow row={row} baseline={design.baseline(piece.at.row + at)} design={design}/>
    }
    if piece.continues {
      <text class="continuation" y={points(end + 5 * millimeter)}>"[stanza continues]"</text>
    }
  </g>
}

view VerseRow(row: Row, baseline: Length, design: Design) {
  <g class="set-{row.kind.name}" class.wrap={row.segment.is_wrap}>
    if row.opens_line and design.shows_number(row.kind, row.number) {
      <text class="line-number" x={points(-4 * millimeter)} y={points(baseline)}>{row.number}</text>
    }
    if row.segment.is_wrap and row.kind.is_verse and design.has_wrap_arrows {
      <WrapArrow x={row.segment.x} baseline={baseline} em={design.em()}/>
    }
    <Words segment={row.segment} font={design.font(row.kind)} baseline={baseline}/>
  </g>
}

view Folio(folio: Int, design: Design) {
  <text
    class="folio"
    x={points(if is_left(folio) { 0 } else { design.measure() })}
    y={points(design.page_height() - design.bottom * millimeter * 2 / 5)}
    text-anchor={if is_left(folio) { "start" } else { "end" }}
  >
    {folio}
  </text>
}

view TitlePage(title: Display, author: Display, design: Design) {
  top = design.page_height() / 4
  rule = top + title.segments.size * display_leading(title) + 2 * design.em()

  <DisplayLines display={title} top={top}/>
  <path
    class="rule"
    d="M{points(design.measure() / 2 - design.em())} {points(rule)} h{points(2 * design.em())}"
  />
  <DisplayLines display={author} top={rule + design.em()}/>
}

fn display_leading(display: Display) -> Length { display.font.em * 6 / 5 }

view DisplayLines(display: Display, top: Length) {
  for at, segment in display.segments key at {
    <Words
      segment={segment}
      font={display.font}
      baseline={top + (at + 1) * display_leading(display)}
    />
  }
}

view Contents(rows: [ContentsRow], folios: [Size], design: Design) {
  <text y={points(design.baseline(0))} font-size={points(design.font(:title).em)}>"Contents"</text>
  for at, row in rows key at {
    baseline = design.baseline(heading_rows + at)
    <Words segment={row.segment} font={design.font(:verse)} baseline={baseline}/>
    if row.has_folio and folios.get(row.position) is some(folio) {
      <text
        class="contents-folio"
        x={points(design.measure())}
        y={points(baseline)}
        font-size={points(design.em())}
      >
        {folio}
      </text>
    }
  }
}
