// Typing prose, and finding one's place in it.
import test_tabs { BrowserTab, css }
import ./helpers { listed_entries, on_page, open_collection, open_pages, open_poems, rows_on }
import ./rules/typewriter { long_line, made_up }

with test_tabs

test "new prose is marked in the list, set as it's typed, and kept" {
  tab = open_poems(["a", "b"])
  tab.click("New prose")
  expect tab.is_focused("Prose title") and listed_entries(tab) == "A 4 Untitled 5 B 6"
  expect tab.texts(css(".entry .form")) == ["Prose"]
  tab.type("Paragraphs", long_line)
  expect listed_entries(tab) == "A 4 ‘the quick brown fox…’ 5 B 6"
  tab.type("Prose title", "Notes")
  tab.reload()
  expect rows_on(tab, 5) == ["Notes", "the quick brown fox jumps over", "the dog"]
  tab.click(css(".spread .words", text: "Notes"))
  expect tab.is_focused("Prose title")
  tab.click("Remove this prose")
  tab.click("Undo")
  expect listed_entries(tab) == "A 4 Notes 5 B 6" and tab.value("Paragraphs") == long_line
}

// The paragraph has a word to a row, and runs from page 4 to page 6.
const long_paragraph = "abcdefghijklmnopqrst ".repeat(24) + "end"

fn open_prose(text: Str) -> BrowserTab { open_collection(made_up([(:prose, "Notes", text)])) }

test "the preview follows the caret through a long paragraph" {
  tab = open_prose(long_paragraph)
  tab.press_in("Paragraphs", "ctrl+end")
  expect open_pages(tab) == "Page 6 of 6"
  tab.press("ctrl+home")
  expect open_pages(tab) == "Pages 4–5 of 6"
}

test "a click on a paragraph puts the caret at its end, and the pages turn only once it's typed in" {
  tab = open_prose("{long_paragraph}\nnext")
  tab.click(on_page(5, "g:first-child > .words"))
  expect open_pages(tab) == "Pages 4–5 of 6" and tab.count(css(".marked")) == 18
  tab.press("s")
  expect tab.value("Paragraphs") == "{long_paragraph}s\nnext" and open_pages(tab) == "Page 6 of 6"
}

test "the field wraps its paragraphs, and scrolls to one that's clicked" {
  tab = open_prose("{long_paragraph}\n".repeat(9) + "last")
  expect not tab.overflows_horizontally(css(".running-text"))
  tab.click(css(".thumbnail:last-child"))
  tab.click(css(".spread .words", text: "last"))
  (box, field) = (tab.bounding_box(css(".running-text")), tab.bounding_box("Paragraphs"))
  expect field.height > 2.0 * box.height and field.y + field.height < box.y + box.height + 1.0
}

test "a new row at the foot of the field is in sight" {
  tab = open_prose("")
  tab.paste("Paragraphs", "{long_paragraph}\n".repeat(9) + "last")
  for _ in 0..3 { tab.press("enter") }

  // The field has 7 pixels of padding under its last row.
  (box, field) = (tab.bounding_box(css(".running-text")), tab.bounding_box("Paragraphs"))
  expect field.height > 2.0 * box.height and field.y + field.height < box.y + box.height + 10.0
}
