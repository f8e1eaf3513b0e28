// The kinds of space that a poem may be pasted with.

// The joiners U+200C and U+200D are blank too, but they're part of a word's spelling.
pub spec fn is_space(code: Int) -> Bool { is_blank_char(code) and code is not 0x200c | 0x200d }

// The no-break spaces and the narrow ones, which hold together what's on each side of them.
pub spec fn is_tie(code: Int) -> Bool { code is 0xa0 | 0x2006..=0x200a | 0x202f }
