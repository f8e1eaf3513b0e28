// The kinds of space that a poem may be pasted with.

// The joiners U+200C and U+200D are blank too, but they're part of a word's spelling.
pub spec fn is_space(code: Int) -> Bool { is_blank_char(code) and code is not 0x200c | 0x200d }

// The no-break spaces and the narrow ones, which hold together what's on each side of them.
pub spec fn is_tie(code: Int) -> Bool { code is 0xa0 | 0x2006..=0x200a | 0x202f }

// How many plain spaces it's set as, as an `indent` before a line and as a `gap` between words.
pub table Space | indent: Size | gap: Size {
  plain         | 1            | 1
  tie           | 1            | 1
  en            | 1            | 2
  em            | 2            | 4
  unseen        | 0            | 0
  stray_break   | 0            | 1
}

pub fn space_of(char: Char) -> Space? {
  claim (result is not none) == is_space(Int(char))
  claim (result == :tie) == is_tie(Int(char))

  match char {
    ' ' | '\u{1680}' | '\u{2004}' | '\u{2005}' | '\u{205f}' => :plain
    '\u{a0}' | '\u{2006}'..='\u{200a}' | '\u{202f}' => :tie
    '\u{2000}' | '\u{2002}' => :en
    '\t' | '\u{2001}' | '\u{2003}' | '\u{3000}' => :em
    '\u{200b}' | '\u{2060}' | '\u{feff}' => :unseen
    '\n'..='\r' | '\u{85}' | '\u{2028}' | '\u{2029}' => :stray_break
    else => none
  }
}
