// What Enter and a paste put in a field.
import ./line_breaks { last_row, with_plain_breaks }
import ./spaces { space_of, split_indent }
import ./unseen { shows_anything }

const page_break = "\u{c}"

// A field's text on each side of its selection.
pub data Around { before: Text, after: Text }

// Enter `follows_page` if it comes just where a paste's page break ended a row. The two are then
// one break, so it adds nothing if that paste has opened the next row already.
pub fn enter_into(around: Around, keeps_indent: Bool, follows_page: Bool) -> Text {
  if follows_page and not shows_anything(last_row(around.before)) { return "" }
  if keeps_indent { new_row(around) } else { "\n" }
}

// A line break, and the row's own indent. Spaces of no width are left behind.
fn new_row(around: Around) -> Text {
  row = last_row(around.before)
  var added = "\n"
  for char in row.trim_suffix(split_indent(row).1).chars {
    if space_of(char)?.indent != 0 { added.push_char(char) }
  }

  added
}

// It `ends_page` if a page break has ended its last row, so that the next paste begins another.
pub data Paste { text: Text, ends_page: Bool }

// A page break at either end parts the rows on its two sides, and makes no blank one. The paste
// `follows_page` if it goes just where one that ended a page left off.
pub fn paste_into(around: Around, pasted: Str, follows_page: Bool) -> Paste {
  plain = with_plain_breaks(pasted)
  var text = copy plain
  if shows_anything(last_row(around.before)) {
    opens_page = follows_page or pasted.starts_with(page_break)
    if opens_page and not plain.is_empty() and not plain.starts_with("\n") { text = "\n{plain}" }
  } else if follows_page {
    // That page break and this line break are one, and it's there already.
    text = plain.trim_prefix("\n")
  }

  ends_row = pasted.ends_with(page_break) and shows_anything(last_row(around.before + text))
  (rest_of_row, rows_below) = around.after.cut('\n')
  if ends_row and (shows_anything(rest_of_row) or rows_below is none) { text.add("\n") }
  Paste { text, ends_page: ends_row or (follows_page and plain.is_empty()) }
}
