import test_tabs { css, open_tab }
import ./helpers { listed_entries, open_poems, rows_on }

with test_tabs

const poem_chooser = css("input[accept^='.txt']")
const book_chooser = css("input[accept='.json']")

test "text files become poems at the end, and one that isn't text is named" {
  tab = open_poems(["a"])
  tab.add_file("St. Ives.txt", "text/plain", "one\r\n\r\n  two\rthree".bytes)
  tab.add_file("old.txt", "text/plain", [0xff, 0xfe, 0x41])
  tab.click("File")
  tab.type(poem_chooser, "St. Ives.txt")
  expect listed_entries(tab) == "A 4 St. Ives 5" and tab.value("Verse") == "one\n\n  two\nthree"
  tab.click("File")
  tab.type(poem_chooser, "old.txt")
  expect tab.is_visible("old.txt wasn’t added, since it isn’t plain UTF-8 text.")
}

test "a saved copy opens in another browser, with its design" {
  tab = open_poems(["the quick brown fox jumps over it", "b"])
  tab.click("File")
  tab.click("Save a copy of the book")
  files = tab.downloads()
  expect files.map(file => file.name) == ["Trials.json"]

  other = open_tab("/", browser: "other")
  other.add_file("Trials.json", "application/json", files[0].body)
  other.click("File")
  other.type(book_chooser, "Trials.json")
  other.click("Replace")
  expect listed_entries(other) == "A 4 B 5" and other.value("Verse") == tab.value("Verse")
  expect rows_on(other, 4) == ["A", "the quick brown fox jumps over", "it"]
}

test "a book that's opened, or was kept, has its line breaks whatever their kind" {
  book = `{"poems":[{"id":1,"text":"one\rtwo\u2028three\u0085four"}]}`
  tab = open_poems(["a"])
  if each(true, false) {
    tab.add_file("old.json", "application/json", book.bytes)
    tab.click("File")
    tab.type(book_chooser, "old.json")
    tab.click("Replace")
  } else {
    tab.store(:unsent, "collection", book)
    tab.reload()
  }

  expect rows_on(tab, 4) == ["one", "two", "three", "four"]
}

test "a file that isn't a book changes nothing" {
  tab = open_poems(["a"])
  tab.add_file("package.json", "application/json", `{"name":"x"}`.bytes)
  tab.click("File")
  tab.type(book_chooser, "package.json")
  expect tab.is_visible("package.json isn’t a book that was saved from this page.")
  expect listed_entries(tab) == "A 4"
}

test "starting an empty book asks first" {
  tab = open_poems(["a"])
  for (answer, listed, verse) in [("Cancel", "A 4", "a"), ("Replace", "Untitled 4", "")] {
    tab.click("File")
    tab.click("Start an empty book")
    tab.click(answer)
    expect listed_entries(tab) == listed and tab.value("Verse") == verse
  }
}

test "the page says so if the kept book can't be read" {
  tab = open_poems(["a"])
  tab.store(:unsent, "collection", "[")
  tab.reload()
  expect tab.is_visible("The book kept in this browser couldn’t be read, so this is the sample.")
}
