// Enter and pastes, in the page's own fields.
import random
import test_tabs { BrowserTab, css, role }
import ./helpers { field, key_in, on_page, open_collection, open_in_b_format, open_poems, rows_on }
import ./rules/collection { Form }
import ./rules/design { Design }
import ./rules/typewriter { made_up }

with test_tabs

test "a bracket at the end of a line doesn't indent the next" {
  set_time_limit(120s)
  typed = "and the moon [\nrose over (\nthe sea \{\nagain"
  tab = open_in_b_format("")
  tab.focus(field)
  key_in(tab, typed)
  expect tab.value(field) == typed and rows_on(tab, 4)[1..].join("\n") == typed
  expect tab.count(on_page(4, ".set-verse .words text[x='0.00']")) == 4
}

test "Enter after a bracket keeps the indent that the row has" {
  tab = open_in_b_format("")
  tab.focus(field)
  key_in(tab, "  and the moon [\nrose")
  expect tab.value(field) == "  and the moon [\n  rose"
}

test "in prose, Enter carries no indent, and what's typed after it is undone by itself" {
  tab = open_collection(made_up([(:prose, "A", "  one")], design: Design {}))
  tab.press_in(field, "ctrl+end")
  key_in(tab, "\ntwo")
  expect tab.value(field) == "  one\ntwo"
  tab.press("ctrl+z")
  expect tab.value(field) == "  one\n"
}

test "Enter between two brackets makes two rows" {
  tab = open_in_b_format("moon []")
  tab.press_in(field, "ctrl+end")
  tab.press("left")
  tab.press("enter")
  expect tab.value(field) == "moon [\n]"
}

test "whatever a row begins or ends with, the keys add nothing to it but its own indent" {
  set_time_limit(120s)
  tab = open_in_b_format("  a")
  tab.press_in(field, "ctrl+end")
  var typed = "  a"
  for char in "!\"#$%&'()*+,-./:;<=>?@[\\]^_`\{|}~a1".chars {
    key_in(tab, "\n{char}")
    typed.add("\n  {char}")
    expect tab.value(field) == typed
  }
}

test "wherever a row is parted, the new row gets just the indent that's before the caret" {
  set_time_limit(120s)
  (indent, words) = (each("", " \t", "\u{a0}\u{2003}"), "[é]: (")
  row = indent + words
  tab = open_in_b_format("    above\n{row}\n      below")
  for at in 0..=row.char_count() {
    tab.press_in(field, "ctrl+home")
    tab.press("down")
    for _ in 0..at { tab.press("right") }
    tab.press(["enter", "shift+enter"][at % 2])
    left = row.first_chars(at)
    parted = "{left}\n{indent.first_chars(at)}{row[left.size..]}"
    expect tab.value(field) == "    above\n{parted}\n      below"
    tab.press("ctrl+z")
  }
}

test "a word processor's line breaks and invisible blank rows survive a paste" {
  tab = open_poems([""])
  tab.paste("Verse", "one\u{2028}two\u{b}three\n\u{200b}\nfour")
  expect rows_on(tab, 4) == ["A", "one", "two", "three", "four"]
  expect tab.count(on_page(4, ".stanza")) == 3
}

test "a pasted page break or next-line character parts two lines, and adds no blank row" {
  tab = open_poems([""])
  tab.paste("Verse", "one\u{85}two\u{c}three\n\u{c}four")
  expect rows_on(tab, 4) == ["A", "one", "two", "three", "four"]
  expect tab.value("Verse") == "one\ntwo\nthree\nfour"
}

const page_break = "\u{c}"

fn open_empty(form: Form) -> BrowserTab {
  open_collection(made_up([(form, "A", "")], design: Design {}))
}

fn empty(tab: BrowserTab, target: Str) {
  tab.press_in(target, "ctrl+a")
  tab.press("backspace")
}

test "a page break at the end or the start of a paste parts two rows, with no blank row" {
  set_time_limit(120s)
  tab = open_empty(each(Form.all))
  (last, next) = ("the last line", "the next line")
  for has_enter in [false, true] {
    for (end, start) in [("", page_break), (page_break, ""), (page_break, page_break)] {
      empty(tab, field)
      tab.paste(field, "{last}{end}")
      if has_enter { tab.press("enter") }
      tab.paste(field, "{start}{next}")
      expect tab.value(field) == "{last}\n{next}"
      expect tab.texts(css(".spread .leaf:last-child .words")) == ["A", last, next]
    }
  }
}

test "a page break that's pasted into an empty poem leaves no blank row" {
  tab = open_empty(:poem)
  tab.paste(field, "{page_break}one")
  expect tab.value(field) == "one" and tab.texts(css("#row-1")) == ["1"]
}

test "a pasted page break parts two rows of the notice or the dedication too" {
  tab = open_empty(:poem)
  tab.click(role(:tab, "Design"))
  for target in ["Copyright notice", "Dedication"] {
    for text in ["one", "{page_break}two{page_break}", "three"] { tab.paste(target, text) }
    expect tab.value(target) == "one\ntwo\nthree"

    // The browser undoes the last two pastes as one.
    tab.press("ctrl+z")
    expect tab.value(target) == "one"
  }
}

// Each row is parted at its page breaks, and one that has nothing else is blank.
fn rows_meant(text: Str) -> Text {
  rows = text.split_text("\n").map(row => {
    row.split_text(page_break).filter(it => not it.is_empty()).join("\n")
  })

  rows.join("\n")
}

// Opening a tab takes seconds, so the texts are drawn in one run.
test "however a text is cut into pastes, and wherever they go, it has the rows that it meant" {
  set_time_limit(240s)
  tab = open_empty(:poem)
  var rng = random.new(1)
  for _ in 0..30 {
    (before, after) = (["", "y", "y\n"][rng.below(3)], ["", "z", "\nz"][rng.below(3)])
    var pastes = List.filled_by(3, _ => {
      List.filled_by(1 + rng.below(2), _ => ["a", "\n", page_break][rng.below(3)]).join("")
    })

    // A page break at the very end has no row after it yet.
    if after.is_empty() { pastes.push("b") }
    empty(tab, field)
    tab.paste(field, before + after)
    for _ in after.chars { tab.press("left") }
    for text in pastes { tab.paste(field, text) }
    expect (pastes, tab.value(field)) == (pastes, rows_meant(before + pastes.join("") + after))
  }
}

test "a second Enter after a pasted page break makes a stanza break" {
  tab = open_empty(:poem)
  tab.paste(field, "one{page_break}")
  key_in(tab, "\n\ntwo")
  expect tab.value(field) == "one\n\ntwo"
}

test "once a paste that ended a page is undone, Enter opens a row as usual" {
  tab = open_in_b_format("one")
  tab.press_in(field, "ctrl+end")
  tab.paste(field, "{page_break}two{page_break}")
  expect tab.value(field) == "one\ntwo\n"
  tab.press("ctrl+z")
  expect tab.value(field) == "one"
  tab.press("enter")
  expect tab.value(field) == "one\n"
}
