import ./book { set_book }
import ./typewriter { collection_of }

// The first line takes eight rows, and the title two, so a second line would be left alone.
test "a stanza that's split isn't said to stay whole" {
  text = "abcdefghijklmnopqrst ".repeat(8) + "\na".repeat(5)
  expect page_notes(set_book(collection_of([text]))).map(note => "{note.folio}: {note.text}") == [
    "4: A heading of A ends the page, since the long stanza under it can’t begin well there.",
    "5: A stanza of A is longer than a page, so it’s split after line 3.",
  ]
}

fn notes_on(text: Str) -> List<Text> {
  page_notes(set_book(collection_of([text]))).map(note => note.text)
}

test "a split among a line's wraps, or its steps, is said to be inside it" {
  text = each("abcdefghijklmnopqrst ".repeat(12), "a" + "\n> a".repeat(11))
  expect notes_on(text) == ["A stanza of A is longer than a page, so it’s split inside line 1."]
}

test "an epigraph isn't called a stanza" {
  expect notes_on("~ a\n".repeat(12))
    == ["A heading or an epigraph of A is longer than a page, so it’s split."]
  expect notes_on("~ a\n".repeat(10))
    == ["A heading of A ends the page, since there’s no room for the heading or epigraph under it."]
}
