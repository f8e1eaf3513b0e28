// What Enter and a paste put in a field.
import test_tabs { BrowserTab, css }
import ./helpers { on_page, open_in_b_format, rows_on }

with test_tabs

const field = css("#text-field")

// Presses a key for each character, wherever the focus is.
fn key_in(tab: BrowserTab, text: Str) {
  for char in text.chars {
    tab.press(match char {
      '\n' => "enter"
      ' ' => "space"
      else => "{char}"
    })
  }
}

test "a bracket at the end of a line doesn't indent the next" {
  set_time_limit(120s)
  typed = "and the moon [\nrose over (\nthe sea \{\nagain"
  tab = open_in_b_format("")
  tab.focus(field)
  key_in(tab, typed)
  expect tab.value(field) == typed and rows_on(tab, 4)[1..].join("\n") == typed
  expect tab.count(on_page(4, ".set-verse .words text[x='0.00']")) == 4
}

test "Enter after a bracket keeps the indent that the row has" {
  tab = open_in_b_format("")
  tab.focus(field)
  key_in(tab, "  and the moon [\nrose")
  expect tab.value(field) == "  and the moon [\n  rose"
}

test "Enter between two brackets makes two rows" {
  tab = open_in_b_format("moon []")
  tab.press_in(field, "ctrl+end")
  tab.press("left")
  tab.press("enter")
  expect tab.value(field) == "moon [\n]"
}

test "whatever a row begins or ends with, the keys add nothing to it but its own indent" {
  set_time_limit(120s)
  tab = open_in_b_format("  a")
  tab.press_in(field, "ctrl+end")
  var typed = "  a"
  for char in "!\"#$%&'()*+,-./:;<=>?@[\\]^_`\{|}~a1".chars {
    key_in(tab, "\n{char}")
    typed.add("\n  {char}")
    expect tab.value(field) == typed
  }
}

test "wherever a row is parted, the new row gets just the indent that's before the caret" {
  set_time_limit(120s)
  (indent, words) = (each("", " \t", "\u{a0}\u{2003}"), "[é]: (")
  row = indent + words
  tab = open_in_b_format("    above\n{row}\n      below")
  for at in 0..=row.char_count() {
    tab.press_in(field, "ctrl+home")
    tab.press("down")
    for _ in 0..at { tab.press("right") }
    tab.press(["enter", "shift+enter"][at % 2])
    left = row.first_chars(at)
    parted = "{left}\n{indent.first_chars(at)}{row[left.size..]}"
    expect tab.value(field) == "    above\n{parted}\n      below"
    tab.press("ctrl+z")
  }
}
