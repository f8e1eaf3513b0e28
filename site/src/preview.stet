// The facing pages, and the controls that turn them.
import icons { Icon }
import extra/zoomable { Zoomable }
import ./desk
import ./rules/spreads { is_left }
import ./sheet { Sheet }
import ./thumbnails { Thumbnails }

pub view Preview() {
  <section class="preview" aria-label="Preview">
    <div class="table-top">
      <Zoomable
        label="Facing pages"
        most={4.0}
        fills={true}
        index={desk.spread}
        count={desk.book.last_spread() + 1}
        on.swipe={desk.turn_to(value)}
      >
        <Spread/>
      </Zoomable>
    </div>
    <PageTurner/>
    <Thumbnails/>
  </section>
}

view Spread() {
  design = desk.book.design

  <div class="stage">
    <div class="spread" style.--shape={F64(2 * design.page_width()) / F64(design.page_height())}>
      for folio in desk.book.folios_of(desk.spread) {
        <div class="leaf" class.left={is_left(folio)}>
          <Sheet
            book={desk.book}
            folio={folio}
            marked={desk.place}
            on.pick={desk.pick_line(value)}
          />
        </div>
      }
    </div>
  </div>
}

view PageTurner() {
  <div class="page-turner">
    <button
      class="ghost icon"
      aria-label="Previous pages"
      disabled={desk.spread == 0}
      on.click={desk.turn_to(desk.spread - 1)}
    >
      <Icon name={icons.chevron_left}/>
    </button>
    <output>"{pages_text(desk.book.folios_of(desk.spread))} of {desk.book.pages.size}"</output>
    <button
      class="ghost icon"
      aria-label="Next pages"
      disabled={desk.spread == desk.book.last_spread()}
      on.click={desk.turn_to(desk.spread + 1)}
    >
      <Icon name={icons.chevron_right}/>
    </button>
  </div>
}

fn pages_text(folios: [Int]) -> Text {
  "{if folios.size == 1 { "Page" } else { "Pages" }} {folios.map(folio => "{folio}").join("–")}"
}
