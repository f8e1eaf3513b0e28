type Ending = unix | windows | old_mac | soft | next_line | line_separator | paragraph_separator

test "each kind of line ending becomes one plain break" (rows: List<(Bool, Ending)>) {
  var typed = "", plain = ""
  for (has_words, ending) in rows {
    // A space keeps one row's CR apart from the next one's LF, with which it would be one ending.
    row = if has_words { "a" } else if typed.ends_with("\r") and ending == :unix { " " } else { "" }
    typed.add(row + ["\n", "\r\n", "\r", "\u{b}", "\u{85}", "\u{2028}", "\u{2029}"][Int(ending)])
    plain.add("{row}\n")
  }

  expect with_plain_breaks(typed) == plain
}

test "a page break parts two lines, but makes no blank row and takes none away" {
  expect with_plain_breaks(each("a\u{c}b", "a\n\u{c}b", "a\u{c}\r\nb", "\u{c}a\u{c}\u{c}b\u{c}"))
    == "a\nb"
  expect with_plain_breaks("a\n\u{c}\nb") == "a\n\nb"
}
