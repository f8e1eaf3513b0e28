// Undo and redo in an entry's text.
import json
import random
import test_tabs { BrowserTab, css, role }
import ./helpers {
  entry_named, field, open_collection, open_entry, open_poems, paste_over, rows_on,
}
import ./rules/collection { Form, read_collection }
import ./rules/design { Design }
import ./rules/typewriter { made_up }

with test_tabs

// The text of each entry in the book that the browser keeps.
fn kept(tab: BrowserTab) -> List<Text> {
  book = read_collection(tab.stored(:unsent, "collection") else "") else panic("a book is kept")
  book.entries.map(entry => entry.text)
}

fn visit_design(tab: BrowserTab) {
  tab.click(role(:tab, "Design"))
  tab.click(role(:tab, "Poems"))
}

test "a text that's typed over comes back after a visit to Design, or in a narrower window" {
  set_time_limit(120s)
  tab = open_collection(made_up([(each(Form.all), "A", "first\nlast")], design: Design {}))
  tab.resize(1600, 900)
  pages = tab.texts(css(".spread .words"))
  for is_narrowed in [false, true] {
    tab.press_in(field, "ctrl+a")
    tab.press("x")
    if is_narrowed { tab.resize(900, 900) } else { visit_design(tab) }
    tab.press_in(field, "ctrl+z")
    expect tab.value(field) == "first\nlast" and kept(tab) == ["first\nlast"]
    tab.press("ctrl+shift+z")
    expect tab.value(field) == "x" and kept(tab) == ["x"]
    tab.press("ctrl+z")
    tab.resize(1600, 900)
    expect tab.texts(css(".spread .words")) == pages and pages.last() == "last"
  }
}

test "each poem has its own undo, and a new book has none" {
  set_time_limit(120s)
  tab = open_poems(["a", "b"])
  paste_over(tab, "one")
  open_entry(tab, "B")
  paste_over(tab, "two")
  open_entry(tab, "A")
  for _ in 0..2 {
    tab.press_in(field, "ctrl+z")
    expect kept(tab) == ["a", "two"] and rows_on(tab, 4) == ["A", "a"]
  }

  open_entry(tab, "B")
  tab.press_in(field, "ctrl+z")
  expect kept(tab) == ["a", "b"]
  tab.click("File")
  tab.click("Start an empty book")
  tab.click("Replace")
  for key in ["ctrl+z", "ctrl+shift+z"] {
    tab.press_in(field, key)
    expect tab.value(field) == "" and kept(tab) == [""]
  }
}

type Deed = paste | type_over | backspace | undo | redo | open_next | visit_design | resize

// Every text that an entry has had and could have again, and which of them it has now.
data Versions { texts: List<Text>, now: Int = 0 }

fn Versions.add(edit self, text: Str) {
  if text == @texts[@now] { return }
  @texts.truncate(@now + 1)
  @texts.push(text)
  @now += 1
}

// Opening a tab takes seconds, so the deeds are drawn as one long run and not as many short ones.
test "whatever is done in between, undo and redo go through the open entry's own texts" {
  set_time_limit(240s)
  tab = open_collection(made_up([(:poem, "0", "a"), (:prose, "1", "é b"), (:part, "2", "c")]))
  var model = ["a", "é b", "c"].map(text => Versions { texts: [text] })
  var rng = random.new(1), open = 0, is_narrow = false
  for turn in 0..150 {
    edit own = model[open]
    match Deed.all[rng.below(Deed.all.size)] {
      :paste => {
        tab.press_in(field, "ctrl+end")
        tab.paste(field, "\n  夜 {turn}")
        own.add("{own.texts[own.now]}\n  夜 {turn}")
      }
      :type_over => {
        tab.press_in(field, "ctrl+a")
        tab.press("{turn % 10}")
        own.add("{turn % 10}")
      }
      :backspace => {
        tab.press_in(field, "ctrl+end")
        tab.press("backspace")
        text = copy own.texts[own.now]
        own.add(text.first_chars(max(0, text.char_count() - 1)))
      }
      :undo => for _ in 0..=rng.below(3) {
        tab.press_in(field, "ctrl+z")
        own.now = max(0, own.now - 1)
      }
      :redo => {
        tab.press_in(field, ["ctrl+shift+z", "ctrl+y"][turn % 2])
        own.now = min(own.texts.size - 1, own.now + 1)
      }
      :open_next => {
        open = (open + 1) % 3
        open_entry(tab, "{open}")
      }
      :visit_design => visit_design(tab)
      :resize => {
        is_narrow = not is_narrow
        tab.resize(if is_narrow { 900 } else { 1440 }, 900)
      }
    }

    texts = model.map(it => it.texts[it.now])
    expect (turn, kept(tab), tab.value(field)) == (turn, texts, texts[open])
  }
}

test "the last hundred changes can be undone, one at a time" {
  set_time_limit(240s)
  tab = open_poems(["a".repeat(100)])
  tab.press_in(field, "ctrl+end")
  for _ in 0..100 { tab.press("backspace") }
  visit_design(tab)
  tab.focus(field)
  for count in 1..=100 {
    tab.press("ctrl+z")
    expect tab.value(field) == "a".repeat(count)
  }
}

fn press_each(tab: BrowserTab, keys: Str) {
  for key in keys.words() { tab.press(key) }
}

// The field's text now, and after each of so many undos.
fn undone(tab: BrowserTab, count: Size) -> List<Text> {
  var texts: List<Text> = [tab.value(field)]
  for _ in 0..count {
    tab.press("ctrl+z")
    texts.push(tab.value(field))
  }

  texts
}

test "a run of typing is one change, which a new row, a move or a selection ends" {
  tab = open_collection(made_up([(each(Form.poem, Form.prose), "A", "")]))
  tab.focus(field)
  press_each(tab, "a space b enter c d left e f ctrl+a x y")
  expect undone(tab, 6) == ["xy", "a b\ncefd", "a b\ncd", "a b\n", "a b", "", ""]
}

test "indenting many rows is one change, and so is a paste of many" {
  tab = open_poems([""])
  tab.paste(field, "a\u{b}b\u{b}c")
  press_each(tab, "ctrl+a tab")
  expect undone(tab, 2) == ["  a\n  b\n  c", "a\nb\nc", ""]
}

test "a paste from a word processor can be undone, like any other" {
  tab = open_poems(["first\nlast"])
  paste_over(tab, "one{each("\u{b}", "\u{2028}", "\n")}two")
  expect tab.value("Verse") == "one\ntwo"
  tab.press("ctrl+z")
  expect tab.value("Verse") == "first\nlast" and rows_on(tab, 4) == ["A", "first", "last"]
}

test "undo leaves the caret where the change was, and brings that into sight" {
  rows = "a\n".repeat(80)
  tab = open_collection(made_up([(each(Form.poem, Form.prose), "A", "{rows}é夜\nz")]))
  tab.focus(field)
  press_each(tab, "ctrl+end left left backspace")
  visit_design(tab)
  tab.focus(field)
  press_each(tab, "ctrl+home ctrl+z")

  // That's the last row but one, and a row is under 20 pixels deep.
  box = tab.bounding_box(field)
  expect box.y + box.height - 40.0 < tab.bounding_box(css(".legend")).y
  expect tab.texts(css(".marked .words")) == ["é夜"]
  tab.press("s")
  expect tab.value(field) == "{rows}é夜s\nz"
}

test "a poem's undo outlasts a move in the list, but not its removal" {
  tab = open_poems(["a", "b"])
  paste_over(tab, "one")
  tab.drag(entry_named("A"), entry_named("B"))
  tab.press_in(field, "ctrl+z")
  expect kept(tab) == ["b", "a"] and tab.value(field) == "a"
  tab.press("ctrl+y")
  expect kept(tab) == ["b", "one"] and tab.value(field) == "one"

  tab.click("Remove this poem")
  expect tab.is_visible("Removed A.")
  tab.click("Undo")
  expect tab.value(field) == "one"
  tab.press_in(field, "ctrl+z")
  expect kept(tab) == ["b", "one"] and tab.value(field) == "one"
}

test "a new entry doesn't get the undo of one that was removed" {
  tab = open_poems(["a", "b"])
  open_entry(tab, "B")
  paste_over(tab, "two")
  tab.click("Remove this poem")
  tab.click("New poem")
  tab.press_in(field, "ctrl+z")
  expect kept(tab) == ["a", ""]
}

test "undo doesn't erase another tab's change, even one that this tab hasn't heard of" {
  tab = open_poems(["a"])
  paste_over(tab, "mine")
  theirs = json.encode(made_up([(:poem, "A", "theirs")]))
  tab.store(:unsent, "collection", theirs, is_heard: each(true, false))
  tab.press_in(field, "ctrl+z")
  expect kept(tab) == ["theirs"] and tab.value(field) == "theirs"
}

test "undo works while the book can't be kept" {
  tab = open_poems(["a"])
  tab.set_storage_full(true)
  paste_over(tab, "one")
  paste_over(tab, "two")
  expect undone(tab, 2) == ["two", "one", "a"]
}

test "the browser's own undo, which a title has, gives the entry's earlier text too" {
  tab = open_poems(["a"])
  tab.press_in("Poem title", "end")
  tab.press("s")
  paste_over(tab, "one")
  tab.press_in("Poem title", "ctrl+z")
  expect kept(tab) == ["a"] and tab.value(field) == "a"
  tab.press_in("Poem title", "ctrl+z")
  expect kept(tab) == ["a"] and tab.value("Poem title") == "A"
}
