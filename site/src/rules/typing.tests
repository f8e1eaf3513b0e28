import ./verse { read_lines }

table Piece | text: Str {
  word      | "a"
  bracket   | "["
  space     | " "
  tab       | "\t"
  no_break  | "\u{a0}"
  unseen    | "\u{feff}"
  line_end  | "\n"
}

fn text_of(pieces: [Piece]) -> Text { pieces.map(piece => piece.text).join("") }

test "a line that follows Enter is set at the indent of the one above" (pieces: List<Piece>) {
  before = text_of(pieces) + each("a", "[")
  lines = read_lines("", "{before}{new_row(Around { before, after: "" })}b")
  (above, below) = (lines[lines.size - 2], lines[lines.size - 1])
  expect below.indent == above.indent and below.source == above.source + 1
}

expect new_row(Around { before: "\u{feff} a", after: "" }) == "\n "
