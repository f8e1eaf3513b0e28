// Takes the marks out of one line: the backslashes that escape, and the stars around italics.
import unicode
import ./spaces { is_space, space_of }

part proofs/letters

pub data Letter { char: Char, is_escaped: Bool = false, is_italic: Bool = false }

pub fn read_letters(text: Str) -> List<Letter> {
  claim is_read_from(result, utf8_chars(text))
  claim text.is_blank() or any letter in result { not is_space(Int(letter.char)) }

  letters = with_italics(unescaped(text))
  prove if every letter in letters { is_space(Int(letter.char)) } { text.is_blank() } by {
    gaps_are_blank(letters)
  }

  letters
}

// Putting the marks back gives just what was typed, and each of them was a true mark. Claims take
// a text as its code points.
pub spec fn is_read_from(letters: [Letter], typed: [Int]) -> Bool {
  opaque
  starred = with_stars(letters)
  with_backslashes(starred) == typed
    and has_true_escapes(starred)
    and has_true_italics(letters)
    and keeps_inner_stars(letters)
}

spec fn with_backslashes(letters: [Letter]) -> [Int] {
  letters.flat_map(letter => if letter.is_escaped {
    [Int('\\'), Int(letter.char)]
  } else {
    [Int(letter.char)]
  })
}

// Sets the letters upright, with a star wherever italics began or ended.
spec fn with_stars(letters: [Letter]) -> [Letter] {
  starred_so_far(letters) + if is_italic_at(letters, letters.size - 1) { [star] } else { [] }
}

spec fn starred_so_far(letters: [Letter]) -> [Letter] {
  last = letters.last() else return []
  before = letters[..letters.size - 1]
  mark = if last.is_italic != is_italic_at(before, before.size - 1) { [star] } else { [] }
  starred_so_far(before) + mark + [Letter { ..last, is_italic: false }]
}

const star = Letter { char: '*' }

spec fn is_italic_at(letters: [Letter], at: Int) -> Bool {
  0 <= at < letters.size and letters[at].is_italic
}

// A backslash was taken out just where a mark followed it.
spec fn has_true_escapes(letters: [Letter]) -> Bool {
  every i, letter in letters {
    is_after_backslash = i > 0 and letters[i - 1].char == '\\' and not letters[i - 1].is_escaped
    if letter.char is '*' | '>' | '#' | '~' | '\\' {
      not is_after_backslash
    } else {
      not letter.is_escaped
    }
  }
}

// Each star that was taken out touched a letter of its italics, and touched no other star.
spec fn has_true_italics(letters: [Letter]) -> Bool {
  every i in 0..letters.size + 1 {
    if is_italic_at(letters, i - 1) != is_italic_at(letters, i) {
      inside = if is_italic_at(letters, i) { letters[i] } else { letters[i - 1] }
      not is_space(Int(inside.char))
        and not is_star_at(letters, i - 1)
        and not is_star_at(letters, i)
    }
  }
}

// No italics both begin and end inside a word, where stars stand for letters.
spec fn keeps_inner_stars(letters: [Letter]) -> Bool {
  opaque
  every to in 0..letters.size {
    every from in 0..to {
      not (is_italic_span(letters, from, to)
        and is_mid_word(letters, from)
        and is_mid_word(letters, to))
    }
  }
}

spec fn is_italic_span(letters: [Letter], from: Int, to: Int) -> Bool {
  not is_italic_at(letters, from - 1)
    and not is_italic_at(letters, to)
    and every at in from..to { is_italic_at(letters, at) }
}

spec fn is_mid_word(letters: [Letter], at: Int) -> Bool {
  0 < at < letters.size
    and is_letter_or_digit(letters[at - 1].char)
    and is_letter_or_digit(letters[at].char)
}

spec fn is_star_at(letters: [Letter], at: Int) -> Bool {
  0 <= at < letters.size and letters[at].char == '*' and not letters[at].is_escaped
}

// A backslash makes the mark after it an ordinary character. Before anything else, it's kept.
fn unescaped(text: Str) -> List<Letter> {
  claim with_backslashes(result) == utf8_chars(text) and has_true_escapes(result)
  claim every letter in result { not letter.is_italic }

  var letters = List<Letter>(), is_after_backslash = false
  for char in text.chars {
    invariant with_backslashes(letters) + utf8_chars(_rest) == utf8_chars(text)
    invariant has_true_escapes(letters) and every letter in letters { not letter.is_italic }
    invariant is_after_backslash == (letters.last() == Letter { char: '\\' })

    is_escaped = is_after_backslash and char is '*' | '>' | '#' | '~' | '\\'
    if is_escaped { _ = letters.pop() }
    letters.push(Letter { char, is_escaped })
    is_after_backslash = char == '\\' and not is_escaped
  }

  letters
}

// Only a pair of stars that hugs its words is a mark, and not if both are inside words. Any other
// star is the poet's, and stays.
fn with_italics(letters: [Letter]) -> List<Letter> {
  proved require every letter in letters { not letter.is_italic }
  claim with_stars(result) == letters and has_true_italics(result)
  claim keeps_inner_stars(result)

  var styled = List<Letter>(), opening: Int? = none
  for at, letter in letters {
    invariant with_stars(styled) == letters[..at] and has_true_italics(styled)
    invariant keeps_inner_stars(styled)

    // Whether italics end inside a word depends on the letter that comes next.
    invariant if at < letters.size { keeps_inner_stars(styled + [letters[at]]) }
    invariant if is_italic_at(styled, styled.size - 1) {
      is_star_at(letters, at - 1) and not is_star_at(letters, at)
    }

    invariant if opening is some(start) {
      from = at - (styled.size - start)
      0 <= start < styled.size
        and from >= 0
        and styled[start..] == letters[from..at]
        and styled[start] == star
        and not is_star_at(styled, start - 1)
        and not is_italic_at(styled, start - 1)
        and from + 1 < letters.size
        and not is_star_at(letters, from + 1)
        and not is_space(Int(letters[from + 1].char))
    }

    if is_lone_star(letters, at) {
      if opening is some(start)
          and is_non_space_at(letters, at - 1)
          and not (is_in_word(styled, start) and is_in_word(letters, at)) {
        spec before = styled
        _ = styled.remove(start)
        for index in start..styled.size { styled[index].is_italic = true }

        proof closes_italics(before, start, styled)
        proof closes_at_an_edge(before, start, styled, letters[at + 1..])
        opening = none
        continue
      }

      if is_non_space_at(letters, at + 1) { opening = styled.size }
    }

    styled.push(letter)
    proof goes_on_upright(styled, letters[at + 1..])
  }

  styled
}

// Any character but a space will do, even one that doesn't show.
pub fn is_non_space_at(letters: [Letter], at: Int) -> Bool {
  letters.get(at) is some(letter) and space_of(letter.char) is none
}

fn is_in_word(letters: [Letter], at: Int) -> Bool {
  0 < at < letters.size - 1
    and is_letter_or_digit(letters[at - 1].char)
    and is_letter_or_digit(letters[at + 1].char)
}

// An accent counts too. Chinese and Japanese don't, since they have no spaces, and so could hardly
// ever be italic.
fn is_letter_or_digit(char: Char) -> Bool {
  (unicode.is_word_char(char) or unicode.category(char) == :other_number)
    and not unicode.is_default_ignorable(char)
    and not is_chinese_or_japanese(char)
}

// The blocks of the ideographs, the kana and bopomofo, with their marks.
fn is_chinese_or_japanese(char: Char) -> Bool {
  match char {
    '\u{2e80}'..='\u{302d}' | '\u{3030}'..='\u{312f}' | '\u{3190}'..='\u{9fff}' => true
    '\u{f900}'..='\u{faff}' | '\u{ff66}'..='\u{ff9f}' | '\u{16fe2}'..='\u{16fe3}' => true
    '\u{16ff0}'..='\u{16fff}' | '\u{1aff0}'..='\u{1b16f}' | '\u{20000}'..='\u{3ffff}' => true
    else => false
  }
}

fn is_lone_star(letters: [Letter], at: Int) -> Bool {
  is_star(letters, at) and not is_star(letters, at - 1) and not is_star(letters, at + 1)
}

fn is_star(letters: [Letter], at: Int) -> Bool {
  letters.get(at) is some(letter) and letter.char == '*' and not letter.is_escaped
}
