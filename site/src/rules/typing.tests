import ./verse { read_lines }

table Piece | text: Str {
  word      | "a"
  bracket   | "["
  space     | " "
  tab       | "\t"
  no_break  | "\u{a0}"
  unseen    | "\u{feff}"
  line_end  | "\n"
}

fn text_of(pieces: [Piece]) -> Text { pieces.map(piece => piece.text).join("") }

test "a line that follows Enter is set at the indent of the one above" (pieces: List<Piece>) {
  before = text_of(pieces) + each("a", "[")
  lines = read_lines("", "{before}{new_row(Around { before, after: "" })}b")
  (above, below) = (lines[lines.size - 2], lines[lines.size - 1])
  expect below.indent == above.indent and below.source == above.source + 1
}

expect new_row(Around { before: "\u{feff} a", after: "" }) == "\n "

table Pasted | text: Str {
  word       | "a"
  line_end   | "\n"
  soft_end   | "\u{b}"
  page_end   | "\u{c}"
}

fn joined(parts: [Pasted]) -> Text { parts.map(it => it.text).join("") }

test "a text has the same rows whether it's pasted in pieces or at once" (
  pastes: List<List<Pasted>>,
) {
  (before, after) = (each("", "y", "y\n"), each("", "z", "\nz"))

  // A page break at the very end has no row after it yet.
  texts = pastes.map(joined) + if after.is_empty() { ["b"] } else { [] }
  var around = Around { before, after }, follows_page = false
  for text in texts {
    paste = paste_into(around, text, follows_page)
    around.before.add(paste.text)
    follows_page = paste.ends_page
  }

  expect around.before + after == with_plain_breaks(before + texts.join("") + after)
}

test "after any pastes, Enter adds what a pasted line break would" (pastes: List<List<Pasted>>) {
  var around = Around { before: each("", "  y", "y\n  "), after: each("", "z", "\nz") }
  var follows_page = false
  for text in pastes.map(joined) {
    paste = paste_into(around, text, follows_page)
    around.before.add(paste.text)
    follows_page = paste.ends_page
    for (keeps_indent, pasted) in [(true, new_row(around)), (false, "\n")] {
      expect enter_into(around, keeps_indent, follows_page)
        == paste_into(around, pasted, follows_page).text
    }
  }
}

fn pasted_between(before: Str, pasted: Str, after: Str) -> Text {
  before + paste_into(Around { before, after }, pasted, false).text + after
}

test "a page break doesn't make a blank row of an indent, or of the spaces after a line" {
  unseen = each("  ", "\u{200e}")
  expect pasted_between("a\n{unseen}", "\u{c}b", "") == "a\n{unseen}b"
  expect pasted_between("a", "\u{c}", "{unseen}\nb") == "a{unseen}\nb"
}

test "a pasted row that has only a page break is a blank row" {
  expect pasted_between("a\n", "\u{c}\nb", "") == "a\n\nb"
  expect pasted_between("", "a\n\u{c}", "\nb") == "a\n\nb"
}
