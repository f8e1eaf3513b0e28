// Undo and redo in an entry's text.
import test_tabs { BrowserTab, css, role }
import ./helpers { open_collection, open_poems, rows_on }
import ./rules/collection { Form, read_collection }
import ./rules/design { Design }
import ./rules/typewriter { made_up }

with test_tabs

const field = css("#text-field")

// The text of each entry in the book that the browser keeps.
fn kept(tab: BrowserTab) -> List<Text> {
  book = read_collection(tab.stored(:unsent, "collection") else "") else panic("a book is kept")
  book.entries.map(entry => entry.text)
}

fn open_entry(tab: BrowserTab, name: Str) { tab.click(css(".entry .name", text: name)) }

fn paste_over(tab: BrowserTab, text: Str) {
  tab.press_in(field, "ctrl+a")
  tab.paste(field, text)
}

fn visit_design(tab: BrowserTab) {
  tab.click(role(:tab, "Design"))
  tab.click(role(:tab, "Poems"))
}

test "a text that's typed over comes back after a visit to Design, or in a narrower window" {
  set_time_limit(120s)
  tab = open_collection(made_up([(each(Form.all), "A", "first\nlast")], design: Design {}))
  tab.resize(1600, 900)
  pages = tab.texts(css(".spread .words"))
  for is_narrowed in [false, true] {
    tab.press_in(field, "ctrl+a")
    tab.press("x")
    if is_narrowed { tab.resize(900, 900) } else { visit_design(tab) }
    tab.press_in(field, "ctrl+z")
    expect tab.value(field) == "first\nlast" and kept(tab) == ["first\nlast"]
    tab.press("ctrl+shift+z")
    expect tab.value(field) == "x" and kept(tab) == ["x"]
    tab.press("ctrl+z")
    tab.resize(1600, 900)
    expect tab.texts(css(".spread .words")) == pages and pages.last() == "last"
  }
}

test "each poem has its own undo, and a new book has none" {
  tab = open_poems(["a", "b"])
  paste_over(tab, "one")
  open_entry(tab, "B")
  paste_over(tab, "two")
  open_entry(tab, "A")
  for _ in 0..2 {
    tab.press_in(field, "ctrl+z")
    expect kept(tab) == ["a", "two"] and rows_on(tab, 4) == ["A", "a"]
  }

  open_entry(tab, "B")
  tab.press_in(field, "ctrl+z")
  expect kept(tab) == ["a", "b"]
  tab.click("File")
  tab.click("Start an empty book")
  tab.click("Replace")
  for key in ["ctrl+z", "ctrl+shift+z"] {
    tab.press_in(field, key)
    expect tab.value(field) == "" and kept(tab) == [""]
  }
}
