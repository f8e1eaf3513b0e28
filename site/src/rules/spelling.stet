// What it means for words to be the poet's, for the claims on reading and joining them.
import unicode
import ./letters { Letter, is_read_from }
import ./spaces { is_space, is_tie }
import ./words { Run, Word }

// Every character is printed, but for Unicode's spaces, those that it says are invisible, and the
// blank braille cell. This mustn't call the code that reads rows, or one slip would change both.
pub spec fn is_printed(code: Int) -> Bool {
  not is_blank_char(code) and not unicode.is_default_ignorable_spec(code) and code != 0x2800
}

pub spec fn has_print(row: [Int]) -> Bool { row.any(is_printed) }

// The words have all that was typed but its marks, with the same italics and the same spaces
// between them. No word is cut in two.
pub spec fn are_words_of(words: [Word], typed: [Int]) -> Bool {
  opaque
  are_whole(words)
    and have_bare_ends(words)
    and any letters: List<Letter> { is_read_from(letters, typed) and spell(words, letters) }
}

// A character as it's printed, by its code point. A space has no slant.
pub spec data Glyph { code: Int, is_italic: Bool }

pub spec fn spell(words: [Word], letters: [Letter]) -> Bool {
  opaque
  first = letters.find_where(letter => not is_space(Int(letter.char))) else return words.is_empty()
  last = letters.find_last_where(letter => not is_space(Int(letter.char))) else return false
  words.flat_map(word_glyphs) == glyphs_between(letters, first, last + 1)
}

pub spec fn glyphs_between(letters: [Letter], from: Int, to: Int) -> [Glyph] {
  range_list(from, to).flat_map(at => glyphs_at(letters, at))
}

// A space is printed as plain ones, unless it's a tie with no other space beside it.
pub spec fn glyphs_at(letters: [Letter], at: Int) -> [Glyph] {
  letter = letters.get(at) else return []
  code = Int(letter.char)
  is_kept =
    not is_space(code) or (is_tie(code) and is_inked(letters, at - 1) and is_inked(letters, at + 1))
  if is_kept { [glyph(code, letter.is_italic)] } else { blanks(spaces_for(code)) }
}

pub spec fn is_inked(letters: [Letter], at: Int) -> Bool {
  0 <= at < letters.size and not is_space(Int(letters[at].char))
}

spec fn spaces_for(code: Int) -> Int {
  match code {
    '\t' | 0x2001 | 0x2003 | 0x3000 => 4
    0x2000 | 0x2002 => 2
    0x200b | 0x2060 | 0xfeff => 0
    else => 1
  }
}

pub spec fn word_glyphs(word: Word) -> [Glyph] {
  blanks(word.spaces) + word.runs.flat_map(run_glyphs)
}

pub spec fn run_glyphs(run: Run) -> [Glyph] {
  utf8_chars(run.text).map(code => glyph(code, run.is_italic))
}

spec fn glyph(code: Int, is_italic: Bool) -> Glyph {
  Glyph { code, is_italic: is_italic and code != ' ' }
}

pub spec fn blanks(count: Int) -> [Glyph] {
  decreases count
  claim result.size == max(count, 0) and every it in result { it == glyph(' ', false) }

  if count <= 0 { [] } else { blanks(count - 1) + [glyph(' ', false)] }
}

// A word has letters and no gap. It ends only at a space, after a dash, or before a kana or an
// ideograph.
pub spec fn are_whole(words: [Word]) -> Bool {
  (every word in words { is_solid(word.runs.flat_map(run_glyphs)) }) and every i in 1..words.size {
    words[i].spaces > 0
      or may_part(words[i - 1].runs.flat_map(run_glyphs), words[i].runs.flat_map(run_glyphs))
  }
}

spec fn is_solid(word: [Glyph]) -> Bool {
  word.size > 0 and every it in word { is_tie(it.code) or not is_space(it.code) }
}

// No word begins or ends with a space of any kind, so no row does.
pub spec fn have_bare_ends(words: [Word]) -> Bool {
  every word in words { is_bare(word.runs.flat_map(run_glyphs)) }
}

spec fn is_bare(word: [Glyph]) -> Bool {
  word.size > 0 and not is_space(word[0].code) and not is_space(word[word.size - 1].code)
}

spec fn may_part(before: [Glyph], after: [Glyph]) -> Bool {
  last = before.last() else return false
  first = after.first() else return false
  is_kana = 0x3041 <= first.code <= 0x3096 or 0x309d <= first.code <= 0x30fa
  last.code == '—' or is_kana or 0x3400 <= first.code <= 0x9fff
}

pub proof fn spaces_are_blanks(text: Str, count: Int, is_italic: Bool) {
  require count >= 0
  claim is_utf8(text.bytes + " ".bytes.repeat(count))
  claim utf8_chars(text.bytes + " ".bytes.repeat(count)).map(code => glyph(code, is_italic))
    == utf8_chars(text).map(code => glyph(code, is_italic)) + blanks(count)

  if count > 0 {
    spaces_are_blanks(text, count - 1, is_italic)
    utf8_push(text.bytes + " ".bytes.repeat(count - 1), ' ')
  }
}
