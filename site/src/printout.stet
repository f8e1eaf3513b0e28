// Prints the book with one page to a sheet, at its own size.
import browser
import icons { Icon }
import ./desk
import ./rules/design { Design }
import ./sheet { Sheet }

// Drawing every page would slow typing down, so they're only there while the browser prints.
var is_printing = false

pub view PrintButton() {
  <button class="primary" on.click={Window.print()}>
    <Icon name={icons.printer}/>"Print or PDF"
  </button>
}

pub view Printout() {
  task follow_browser {
    // A page's size can only be given in a style sheet.
    rules = CSSStyleSheet()
    document.adopted_style_sheets = [rules]
    window.on_beforeprint(_ => {
      rules.replace_sync(page_rule(desk.book.design))
      @is_printing = true
    })

    window.on_afterprint(_ => @is_printing = false)
  }

  if @is_printing {
    design = desk.book.design
    for folio in 1..=desk.book.pages.size {
      <div class="printed" style.width="{design.width}mm" style.height="{design.height}mm">
        <Sheet book={desk.book} folio={folio}/>
      </div>
    }
  }
}

fn page_rule(design: Design) -> Text {
  "@page \{ size: {design.width}mm {design.height}mm; margin: 0 }"
}

expect page_rule(Design { width: 139.7 }) == `@page { size: 139.7mm 198.0mm; margin: 0 }`
