// Opens the page on a known book, and reads its pages back.
import json
import test_tabs { BrowserTab, css, open_tab }
import ./rules/collection { Collection }
import ./rules/design { Design }
import ./rules/typewriter { collection_of }

// The text of the open entry, whatever its form.
pub const field = css("#text-field")

pub fn open_collection(collection: Collection) -> BrowserTab {
  tab = open_tab("/")
  tab.resize(1440, 900)
  tab.store(:unsent, "collection", json.encode(collection))
  tab.reload()
  tab
}

// The pages hold 30 characters across and 10 rows down, and the poems are called A, B and so on.
pub fn open_poems(texts: [Text]) -> BrowserTab { open_collection(collection_of(texts)) }

// The design as it comes has 95 mm between its margins, and an em of 3.88 mm.
pub fn open_in_b_format(text: Str) -> BrowserTab {
  open_collection(Collection { ..collection_of([text]), design: Design {} })
}

pub fn lines(from: Int, to: Int) -> List<Text> {
  List.filled_by(to - from + 1, at => "line {from + at}")
}

pub fn open_rows(rows: [Text]) -> BrowserTab { open_in_b_format(rows.join("\n")) }

// An entry's name, in the list beside the editor.
pub fn entry_named(name: Str) -> Text { css(".entry .name", text: name) }

pub fn open_entry(tab: BrowserTab, name: Str) { tab.click(entry_named(name)) }

// Presses a key for each character, wherever the focus is.
pub fn key_in(tab: BrowserTab, text: Str) {
  for char in text.chars {
    tab.press(match char {
      '\n' => "enter"
      ' ' => "space"
      else => "{char}"
    })
  }
}

pub fn paste_over(tab: BrowserTab, text: Str) {
  tab.press_in(field, "ctrl+a")
  tab.paste(field, text)
}

pub fn on_page(folio: Int, selector: Str) -> Text {
  css(".spread [aria-label='Page {folio}'] {selector}")
}

pub fn rows_on(tab: BrowserTab, folio: Int) -> List<Text> { tab.texts(on_page(folio, ".words")) }

// The rows of a page in B format from the top margin down, with "" for a blank one. That margin is
// 53.86 points, and a row is 14.3.
pub fn grid(tab: BrowserTab, folio: Int) -> List<Text> {
  var rows = List<Text>()
  for stanza in 1..=tab.count(on_page(folio, ".stanza")) {
    piece = ".stanza:nth-of-type({stanza})"
    top = tab.attribute(on_page(folio, "{piece} > g:first-of-type .band"), "y")?.to_float()
      else panic("a row has a band")
    while F64(rows.size) + 0.5 < (top - 53.86) / 14.3 { rows.push("") }
    rows.append(tab.texts(on_page(folio, "{piece} .words")))
  }

  rows
}

pub fn open_pages(tab: BrowserTab) -> Text { tab.texts(css(".page-turner output")).join("") }

// Each poem's name and then its page, as the list beside the editor has them.
pub fn listed_entries(tab: BrowserTab) -> Text { tab.texts(css(".entry span")).join(" ") }

pub fn printed_on(folio: Int, selector: Str) -> Text {
  css(".printed [aria-label='Page {folio}'] {selector}")
}

// All the text on each sheet that's printed. The first is empty, so that an index is a folio.
pub fn sheets(tab: BrowserTab) -> List<Text> {
  tab.set_printing(true)
  var texts: List<Text> = [""]
  for folio in 1..=tab.count(css(".printed")) {
    texts.push(tab.texts(printed_on(folio, "text")).join(" "))
  }

  tab.set_printing(false)
  texts
}

pub fn notes(tab: BrowserTab) -> List<Text> {
  tab.click(css(".topics [role=tab]:last-of-type"))
  tab.texts(css(".notes li > *")).chunks(2).map(note => note.join(": "))
}

pub fn open_file(body: [u8]) -> BrowserTab {
  tab = open_tab("/", browser: "other")
  tab.add_file("book.json", "application/json", body)
  tab.click("File")
  tab.type(css("input[accept='.json']"), "book.json")
  tab.click("Replace")
  tab
}
