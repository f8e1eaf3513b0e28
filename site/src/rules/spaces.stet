// The kinds of space that a text may be pasted with, and the indents that they make.

// The joiners U+200C and U+200D are blank too, but they're part of a word's spelling.
pub spec fn is_space(code: Int) -> Bool { is_blank_char(code) and code is not 0x200c | 0x200d }

// The no-break spaces and the narrow ones, which hold together what's on each side of them.
pub spec fn is_tie(code: Int) -> Bool { code is 0xa0 | 0x2006..=0x200a | 0x202f }

// How many plain spaces it's set as, as an `indent` before a line and as a `gap` between words.
pub table Space | indent: Size | gap: Size {
  plain         | 1            | 1
  tie           | 1            | 1
  en            | 1            | 2
  em            | 2            | 4
  unseen        | 0            | 0
  stray_break   | 0            | 1
}

pub fn space_of(char: Char) -> Space? {
  claim (result is not none) == is_space(Int(char))
  claim (result == :tie) == is_tie(Int(char))

  match char {
    ' ' | '\u{1680}' | '\u{2004}' | '\u{2005}' | '\u{205f}' => :plain
    '\u{a0}' | '\u{2006}'..='\u{200a}' | '\u{202f}' => :tie
    '\u{2000}' | '\u{2002}' => :en
    '\t' | '\u{2001}' | '\u{2003}' | '\u{3000}' => :em
    '\u{200b}' | '\u{2060}' | '\u{feff}' => :unseen
    '\n'..='\r' | '\u{85}' | '\u{2028}' | '\u{2029}' => :stray_break
    else => none
  }
}

// A row's indent, counted in plain spaces, and the rest of it.
pub fn split_indent(row: Str) -> (Size, Str) {
  spec typed = utf8_chars(row)
  spec start = typed.find_where(code => spaces_in(code) is none) else typed.size
  claim result.0 == typed[..start].sum(code => spaces_in(code) else 0)
  claim utf8_chars(result.1) == typed[start..]

  var indent: Size = 0, rest = row
  spec var done = 0
  for char in row.chars {
    invariant rest == _rest
      and 0 <= done <= utf8_chars(row).size
      and utf8_chars(rest) == utf8_chars(row)[done..]
    invariant every code in utf8_chars(row)[..done] { spaces_in(code) is not none }
    invariant indent == utf8_chars(row)[..done].sum(code => spaces_in(code) else 0)

    indent += space_of(char)?.indent else break
    _ = rest.next_char()
    spec done += 1
  }

  (indent, rest)
}

pub spec fn spaces_in(code: Int) -> Int? {
  if not is_space(code) { return none }
  match code {
    '\t' | 0x2001 | 0x2003 | 0x3000 => 2
    0x200b | 0x2060 | 0xfeff | '\n'..='\r' | 0x85 | 0x2028 | 0x2029 => 0
    else => 1
  }
}
