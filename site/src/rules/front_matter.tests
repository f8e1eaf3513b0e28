import ./book { Book, set_book }
import ./collection { Collection, Poem }
import ./words { Word, joined, plain_text }

// The words of the only poem's entry in the contents, however many rows and pages they take.
fn entry(book: Book) -> List<Word> {
  var words = List<Word>()
  for page in book.pages {
    :contents(rows) = page else continue
    words.append(rows.flat_map(row => row.segment.words).map(sized => sized.word))
  }

  words
}

fn book_of(title: Str, text: Str) -> Book {
  set_book(Collection { poems: [Poem { id: 1, title, text }] })
}

test "the contents keep the stars that the poet escaped" {
  expect plain_text(entry(book_of(`\*sigh\*`, "a"))) == "*sigh*"
  expect plain_text(entry(book_of("", `f\*ck and sh\*t`))) == "‘f*ck and sh*t’"
}
