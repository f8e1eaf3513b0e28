// What Enter and a paste put in a field.
import test_tabs { BrowserTab, css }
import ./helpers { on_page, open_in_b_format, rows_on }

with test_tabs

const field = css("#text-field")

// Presses a key for each character, wherever the focus is.
fn key_in(tab: BrowserTab, text: Str) {
  for char in text.chars {
    tab.press(match char {
      '\n' => "enter"
      ' ' => "space"
      else => "{char}"
    })
  }
}

test "a bracket at the end of a line doesn't indent the next" {
  set_time_limit(120s)
  typed = "and the moon [\nrose over (\nthe sea \{\nagain"
  tab = open_in_b_format("")
  tab.focus(field)
  key_in(tab, typed)
  expect tab.value(field) == typed and rows_on(tab, 4)[1..].join("\n") == typed
  expect tab.count(on_page(4, ".set-verse .words text[x='0.00']")) == 4
}

test "Enter after a bracket keeps the indent that the row has" {
  tab = open_in_b_format("")
  tab.focus(field)
  key_in(tab, "  and the moon [\nrose")
  expect tab.value(field) == "  and the moon [\n  rose"
}

test "Enter between two brackets makes two rows" {
  tab = open_in_b_format("moon []")
  tab.press_in(field, "ctrl+end")
  tab.press("left")
  tab.press("enter")
  expect tab.value(field) == "moon [\n]"
}
