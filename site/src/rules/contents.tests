import ./book { Book, set_book }
import ./collection { Collection, Entry }
import ./typewriter { words_on }
import ./words { Word, joined, plain_text }

// The words of the only poem's entry in the contents, however many rows and pages they take.
fn entry(book: Book) -> List<Word> {
  var words = List<Word>()
  for page in book.pages {
    :contents(rows) = page else continue
    words.append(rows.flat_map(row => words_on(row.segment)))
  }

  words
}

fn book_of(title: Str, text: Str) -> Book {
  set_book(Collection { entries: [Entry { id: 1, title, text }] })
}

test "the contents keep the stars that the poet escaped" {
  expect plain_text(entry(book_of(`\*sigh\*`, "a"))) == "*sigh*"
  expect plain_text(entry(book_of("", `f\*ck and sh\*t`))) == "‘f*ck and sh*t’"
}

type Key = letter | space | star | backslash | section | dash

test "an entry has the letters and italics that its poem opens with" (
  keys: List<Key>,
  is_titled: Bool,
) {
  typed = "a" + keys.map(key => ["a", " ", "*", `\`, "#", "—"][Int(key)]).join("")
  book = if is_titled { book_of(typed, "b") } else { book_of("", "~ for Ann\n{typed}\nb") }
  opening = slants(book.entries[0].lines()[if is_titled { 0 } else { 1 }].words())
  expect slants(entry(book)) == if is_titled { opening } else { "‘{opening}’" }
}

// Each italic letter is in brackets.
fn slants(words: [Word]) -> Text {
  var text = ""
  for run in joined(words) {
    for char in run.text.chars {
      text.add(if run.is_italic and char != ' ' { "({char})" } else { "{char}" })
    }
  }

  text
}
