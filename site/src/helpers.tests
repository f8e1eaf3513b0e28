// Opens the page on a known book, and reads its pages back.
import json
import test_tabs { BrowserTab, css, open_tab }
import ./rules/collection { Collection }
import ./rules/design { Design }
import ./rules/typewriter { collection_of }

pub const long_line = "the quick brown fox jumps over the dog"

pub fn open_collection(collection: Collection) -> BrowserTab {
  tab = open_tab("/")
  tab.resize(1440, 900)
  tab.store(:unsent, "collection", json.encode(collection))
  tab.reload()
  tab
}

// The pages hold 30 characters across and 10 rows down, and the poems are called A, B and so on.
pub fn open_poems(texts: [Text]) -> BrowserTab { open_collection(collection_of(texts)) }

// The design as it comes has 95 mm between its margins, and an em of 3.88 mm.
pub fn open_in_b_format(text: Str) -> BrowserTab {
  open_collection(Collection { ..collection_of([text]), design: Design {} })
}

pub fn on_page(folio: Int, selector: Str) -> Text {
  css(".spread [aria-label='Page {folio}'] {selector}")
}

pub fn rows_on(tab: BrowserTab, folio: Int) -> List<Text> { tab.texts(on_page(folio, ".words")) }

pub fn open_pages(tab: BrowserTab) -> Text { tab.texts(css(".page-turner output")).join("") }

// Each poem's name and then its page, as the list beside the editor has them.
pub fn contents(tab: BrowserTab) -> Text { tab.texts(css(".entry span")).join(" ") }

pub fn printed_on(folio: Int, selector: Str) -> Text {
  css(".printed [aria-label='Page {folio}'] {selector}")
}

// All the text on each sheet that's printed. The first is empty, so that an index is a folio.
pub fn sheets(tab: BrowserTab) -> List<Text> {
  tab.set_printing(true)
  var texts: List<Text> = [""]
  for folio in 1..=tab.count(css(".printed")) {
    texts.push(tab.texts(printed_on(folio, "text")).join(" "))
  }

  tab.set_printing(false)
  texts
}

pub fn notes(tab: BrowserTab) -> List<Text> {
  tab.click(css(".topics [role=tab]:last-of-type"))
  tab.texts(css(".notes li > *")).chunks(2).map(note => note.join(": "))
}

pub fn open_file(body: [u8]) -> BrowserTab {
  tab = open_tab("/", browser: "other")
  tab.add_file("book.json", "application/json", body)
  tab.click("File")
  tab.type(css("input[accept='.json']"), "book.json")
  tab.click("Replace")
  tab
}
