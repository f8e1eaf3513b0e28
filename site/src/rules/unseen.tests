// Characters that don't show matter no more than spaces, in any title and beside a page mark.
import unicode
import ./book { set_book }
import ./collection { Collection, Form }
import ./typewriter { made_up }
import ./verse { is_page_mark }

table Unseen     | text: Str {
  space          | " "
  no_break       | "\u{a0}"
  soft_hyphen    | "\u{ad}"
  joiner         | "\u{200d}"
  direction_mark | "\u{200e}"
  isolate        | "\u{2068}"
  braille_blank  | "\u{2800}"
  selector       | "\u{fe0f}"
  tag            | "\u{e0001}"
}

fn text_of(unseen: [Unseen]) -> Text { unseen.map(it => it.text).join("") }

test "a book whose titles show nothing is set as one that has none" (unseen: List<Unseen>) {
  [titled, untitled] = [text_of(unseen), ""].map(title => {
    var collection = Collection { ..made_up([]), title, author: title }
    for form in Form.all { _ = collection.insert(0, form, title, "one\ntwo") }
    book = set_book(collection)
    (book.pages, book.entries)
  }) else panic("there are two")

  expect titled == untitled
}

test "a page mark may have anything unseen around it, and nothing that shows" (
  before: List<Unseen>,
  after: List<Unseen>,
) {
  (left, right) = (text_of(before), text_of(after))
  expect is_page_mark("{left}[new page]{right}")
  expect not is_page_mark("{left}a{left}[new page]") and not is_page_mark("[new page]{right}é")
}

test "any character that Unicode says is invisible may be beside a page mark" {
  for code in 0..0x110000 {
    char = Char.of(u32(code)) else continue
    if unicode.is_default_ignorable(char) { expect is_page_mark("{char}[new page]{char}") }
  }
}
