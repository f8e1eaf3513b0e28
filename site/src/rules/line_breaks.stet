// The line endings that a text may come with, and the rows between them.

// Word processors have other characters for a line break, and each one is the poet's.
pub fn with_plain_breaks(text: Str) -> Text {
  // It changes nothing but line breaks.
  claim utf8_chars(result).filter(is_in_a_row) == utf8_chars(text).filter(is_in_a_row)
  claim has_plain_breaks(result)

  var plain = "", previous: Char = '\n', is_row_empty = true, is_page_turned = false
  for char in text.chars {
    invariant (utf8_chars(plain) + utf8_chars(_rest)).filter(is_in_a_row)
      == utf8_chars(text).filter(is_in_a_row)
    invariant has_plain_breaks(plain)

    match char {
      '\n' if previous == '\r' => {}
      // A page break usually comes with a line break of its own, and mustn't make a blank row.
      '\u{c}' => is_page_turned = not is_row_empty
      '\n' | '\r' | '\u{b}' | '\u{85}' | '\u{2028}' | '\u{2029}' => {
        proof utf8_push(plain, '\n')
        plain.push_char('\n')
        (is_row_empty, is_page_turned) = (true, false)
      }
      else => {
        proof utf8_push(plain, '\n')
        if is_page_turned { plain.push_char('\n') }
        proof utf8_push(plain, Int(char))
        plain.push_char(char)
        (is_row_empty, is_page_turned) = (false, false)
      }
    }

    previous = char
  }

  plain
}

// No line break is left that reading would take for a space.
pub spec fn has_plain_breaks(text: Str) -> Bool {
  every code in utf8_chars(text) { code == '\n' or is_in_a_row(code) }
}

// The others are the characters at which Unicode says that a line must break.
spec fn is_in_a_row(code: Int) -> Bool { code is not '\n'..='\r' | 0x85 | 0x2028 | 0x2029 }

pub fn last_row(text: Str) -> Str {
  (first, last) = text.cut_last('\n')
  last else first
}
