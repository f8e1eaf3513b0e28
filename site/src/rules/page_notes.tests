import ./book { set_book }
import ./typewriter { collection_of }

// The first line takes eight rows, and the title two, so a second line would be left alone.
test "a stanza that's split isn't said to stay whole" {
  text = "abcdefghijklmnopqrst ".repeat(8) + "\na".repeat(5)
  expect page_notes(set_book(collection_of([text]))).map(note => "{note.folio}: {note.text}") == [
    "4: A heading of A ends the page, since the long stanza under it can’t begin well there.",
    "5: A stanza of A is longer than a page, so it’s split after line 3.",
  ]
}
