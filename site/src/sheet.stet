// Draws one page of the book, for the preview and for paper.
import ./lettering { Words, WrapArrow, points, view_box }
import ./rules/book { Book }
import ./rules/centered { CenteredRow, TitlePage }
import ./rules/contents { ContentsRow, heading_rows }
import ./rules/design { Design }
import ./rules/length { Length, millimeter }
import ./rules/paragraphs { prose_font }
import ./rules/piece { Piece }
import ./rules/place { Place }
import ./rules/prose { PlacedRow }
import ./rules/spreads { is_left }
import ./rules/stanzas { Row }

// `on.pick` hears of a click on a line, and the `marked` line is highlighted.
pub view Sheet(book: Book, folio: Int, marked: Place? = none, on.pick: Place) {
  page = book.page(folio) else return
  design = book.design

  <svg
    class="sheet face-{design.face.name}"
    viewBox={view_box(design, folio)}
    role="group"
    aria-label="Page {folio}"
  >
    match page {
      :blank => {}
      :title(title) => <TitleAndAuthor page={title} design={design}/>
      :notice(rows) | :dedication(rows) => <CenteredRows rows={rows}/>
      :contents(rows) => <ContentsPage rows={rows} book={book}/>
      :body(position, _) => {
        entry = book.entries[position].id
        <BodyPage
          book={book}
          folio={folio}
          position={position}
          marked={if marked?.entry == entry { marked?.source } else { none }}
          on.pick={on.pick(Place { entry, source: value })}
        />
      }
    }
  </svg>
}

view BodyPage(book: Book, folio: Int, position: Size, marked: Int?, on.pick: Int) {
  match book.entries[position].body {
    :poem(poem) => {
      for at, piece in book.pieces_on(folio) key at {
        <Stanza
          piece={piece}
          design={book.design}
          has_arrows={poem.has_arrows}
          marked={marked}
          on.pick={on.pick(value)}
        />
      }
      <Folio folio={folio} design={book.design}/>
    }
    // A part is an entry, so unlike a front page's rows, its own lead to the editor.
    :part(rows) => for at, row in rows key at {
      <g class.marked={row.source == marked} role="presentation" on.click={on.pick(row.source)}>
        <Band top={row.top} height={row.height} design={book.design}/>
        <Words segment={row.segment} font={row.font} baseline={row.baseline}/>
      </g>
    }
    :prose(_) => {
      for at, placed in book.prose_on(folio) key at {
        <ProseRow
          placed={placed}
          design={book.design}
          is_marked={placed.row.source == marked}
          on.pick={on.pick(placed.row.source)}
        />
      }
      <Folio folio={folio} design={book.design}/>
    }
  }
}

view Stanza(piece: Piece, design: Design, has_arrows: Bool, marked: Int?, on.pick: Int) {
  end = design.row_top(piece.at.row + piece.rows.size)

  <g class="stanza">
    if piece.is_continued {
      <text class="continuation" y={points(design.row_top(0) - 3 * millimeter)}>
        "[stanza continued]"
      </text>
    }
    for at, row in piece.rows key at {
      <VerseRow
        row={row}
        at={piece.at.row + at}
        design={design}
        has_arrows={has_arrows}
        is_marked={row.source == marked}
        on.pick={on.pick(row.source)}
      />
    }
    if piece.continues {
      <text class="continuation" y={points(end + 5 * millimeter)}>"[stanza continues]"</text>
    }
  </g>
}

view VerseRow(row: Row, at: Int, design: Design, has_arrows: Bool, is_marked: Bool, on.pick) {
  baseline = design.baseline(at)

  <g
    class="set-{row.kind.name}"
    class.wrap={row.segment.is_wrap}
    class.marked={is_marked}
    role="presentation"
    on.click={on.pick()}
  >
    <Band top={design.row_top(at)} height={design.leading()} design={design}/>
    if row.opens_line and design.shows_number(row.kind, row.number) {
      <text class="line-number" x={points(-4 * millimeter)} y={points(baseline)}>{row.number}</text>
    }
    // A title is one line, so it has no break of the poet's to be told from.
    if row.segment.is_wrap and row.kind != :title and has_arrows {
      <WrapArrow x={row.segment.x} baseline={baseline} em={design.em()}/>
    }
    <Words segment={row.segment} font={design.font(row.kind)} baseline={baseline}/>
  </g>
}

view ProseRow(placed: PlacedRow, design: Design, is_marked: Bool, on.pick) {
  <g class.marked={is_marked} role="presentation" on.click={on.pick()}>
    <Band top={design.row_top(placed.at.row)} height={design.leading()} design={design}/>
    <Words
      segment={placed.row.segment}
      font={prose_font(placed.row.source, design)}
      baseline={design.baseline(placed.at.row)}
    />
  </g>
}

// The stripe behind a row, which takes its clicks and its highlight.
view Band(top: Length, height: Length, design: Design) {
  <rect
    class="band"
    x={points(-2 * millimeter)}
    y={points(top)}
    width={points(design.measure() + 4 * millimeter)}
    height={points(height)}
  />
}

view Folio(folio: Int, design: Design) {
  <text
    class="folio"
    x={points(if is_left(folio) { 0 } else { design.measure() })}
    y={points(design.page_height() - design.bottom * millimeter * 2 / 5)}
    text-anchor={if is_left(folio) { "start" } else { "end" }}
  >
    {folio}
  </text>
}

view TitleAndAuthor(page: TitlePage, design: Design) {
  <CenteredRows rows={page.title}/>
  <path
    class="rule"
    d="M{points(design.measure() / 2 - design.em())} {points(page.rule)} h{points(2 * design.em())}"
  />
  <CenteredRows rows={page.author}/>
}

view CenteredRows(rows: [CenteredRow]) {
  for at, row in rows key at {
    <Words segment={row.segment} font={row.font} baseline={row.baseline}/>
  }
}

view ContentsPage(rows: [ContentsRow], book: Book) {
  design = book.design

  <text y={points(design.baseline(0))} font-size={points(design.font(:title).em)}>"Contents"</text>
  for at, row in rows key at {
    baseline = design.baseline(heading_rows + at)
    <g class.contents-part={book.entries.get(row.position)?.form() == :part}>
      <Words segment={row.segment} font={design.font(:verse)} baseline={baseline}/>
      if row.has_folio and book.folios.get(row.position) is some(folio) {
        <text
          class="contents-folio"
          x={points(design.measure())}
          y={points(baseline)}
          font-size={points(design.em())}
        >
          {folio}
        </text>
      }
    </g>
  }
}
