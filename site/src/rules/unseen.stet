// Decides which characters show. A row or a title that has none of them counts as empty.
import unicode
import ./spaces { space_of }
import ./spelling { has_print, is_printed }

// Pasted rows can have direction marks and the like, and some sites hold one open with a blank
// braille cell.
pub fn shows_anything(row: Str) -> Bool {
  claim result == has_print(utf8_chars(row))

  for char in row.chars {
    if is_seen(char) { return true }
  }

  false
}

pub fn from_first_seen(row: Str) -> Str {
  spec typed = utf8_chars(row)
  claim utf8_chars(result) == typed[typed.find_where(is_printed) else typed.size..]

  var rest = row
  spec var done = 0
  for char in row.chars {
    invariant rest == _rest and 0 <= done <= typed.size and utf8_chars(rest) == typed[done..]

    if is_seen(char) { break }
    _ = rest.next_char()
    spec done += 1
  }

  rest
}

fn is_seen(char: Char) -> Bool {
  claim result == is_printed(Int(char))

  space_of(char) is none and not unicode.is_default_ignorable(char) and char != '\u{2800}'
}
