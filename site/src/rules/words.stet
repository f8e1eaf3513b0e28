// Reads the words of one line, with their italics and the spaces between them.
import ./letters { Letter, is_non_space_at, read_letters }
import ./spaces { is_space, space_of }
import ./spelling {
  are_whole, are_words_of, blanks, glyphs_at, glyphs_between, have_bare_ends, is_inked, run_glyphs,
  spaces_are_blanks, spell, word_glyphs,
}

// A stretch of text that's all upright or all italic.
pub data Run { text: Text, is_italic: Bool = false }

// A line may be wrapped between two words, and never inside one. `spaces` come before it.
pub data Word { spaces: Size, runs: List<Run> }

pub fn read_words(text: Str) -> List<Word> {
  claim are_words_of(result, utf8_chars(text))
  claim if not text.is_blank() { result.size > 0 }

  words_of(read_letters(text))
}

fn words_of(letters: [Letter]) -> List<Word> {
  claim spell(result, letters) and are_whole(result) and have_bare_ends(result)

  var words = List<Word>(), spaces: Size = 0, previous: Char = ' '

  // The words so far spell `letters[first..end]`, and only gaps have come before or since.
  spec var first = 0
  spec var end = 0
  for at, letter in letters {
    invariant 0 <= first <= end <= at and words.is_empty() == (end == 0)
    invariant every i in 0..at {
      if i < first or i >= end { not is_inked(letters, i) }
    }

    invariant are_whole(words)
    invariant if end > 0 {
      first < end
        and is_inked(letters, first)
        and previous == letters[end - 1].char
        and words.flat_map(word_glyphs) == glyphs_between(letters, first, end)
        and glyphs_between(letters, end, at) == blanks(spaces)
        and words[words.size - 1].runs.flat_map(run_glyphs).last()?.code == Int(previous)
    }

    // A word ends with a tie only until the letter after it has been read.
    invariant if end > 0 {
      word = words[words.size - 1].runs.flat_map(run_glyphs)
      have_bare_ends(words[..words.size - 1])
        and not is_space(word[0].code)
        and (is_inked(letters, end - 1) or (end == at and is_inked(letters, at)))
    }

    if gap_at(letters, at) is some(gap) {
      spaces += gap
      continue
    }

    spec first = if words.is_empty() { at } else { first }
    spec before = words
    prove if end > 0 {
      glyphs_between(letters, first, at + 1)
        == words.flat_map(word_glyphs) + blanks(spaces) + glyphs_at(letters, at)
    }

    spec end = at + 1
    if words.is_empty() or spaces > 0 or can_wrap_between(previous, letter.char) {
      words.push(Word { spaces: if words.is_empty() { 0 } else { spaces }, runs: [] })
    }

    prove if before.size > 0 {
      words.flat_map(word_glyphs) == before.flat_map(word_glyphs) + blanks(spaces)
    }

    spec opened = words
    proof utf8_one(Int(letter.char))
    add_text(edit words[words.size - 1].runs, "{letter.char}", letter.is_italic)
    prove word_glyphs(words[words.size - 1])
      == word_glyphs(opened[opened.size - 1]) + glyphs_at(letters, at)
    prove words.flat_map(word_glyphs) == opened.flat_map(word_glyphs) + glyphs_at(letters, at)
    (spaces, previous) = (0, letter.char)
  }

  words
}

// How many plain spaces a letter is set as, or none if it's part of a word.
fn gap_at(letters: [Letter], at: Int) -> Size? {
  space = try space_of(letters[at].char)
  if space == :tie and is_non_space_at(letters, at - 1) and is_non_space_at(letters, at + 1) {
    return none
  }

  space.gap
}

// Joins words into as few runs as their italics allow, without the spaces before the first.
pub fn joined(words: [Word]) -> List<Run> {
  // So what's drawn has every letter, slant and space of the words.
  claim if words.size > 0 and words[0].runs.size > 0 {
    blanks(words[0].spaces) + result.flat_map(run_glyphs) == words.flat_map(word_glyphs)
  }

  var runs = List<Run>()
  for at, word in words {
    invariant if at == 0 {
      runs.is_empty()
    } else if words[0].runs.size > 0 {
      runs.size > 0
        and blanks(words[0].spaces) + runs.flat_map(run_glyphs) == words[..at].flat_map(word_glyphs)
    }

    spec before = runs
    if edit runs.last() is some(last) {
      proof spaces_are_blanks(last.text, word.spaces, last.is_italic)
      last.text.add(" ".repeat(word.spaces))
    }

    spec spaced = runs
    prove if before.size > 0 {
      spaced.flat_map(run_glyphs) == before.flat_map(run_glyphs) + blanks(word.spaces)
    }

    for done, run in word.runs {
      invariant runs.flat_map(run_glyphs)
        == spaced.flat_map(run_glyphs) + word.runs[..done].flat_map(run_glyphs)
      invariant if done > 0 or spaced.size > 0 { runs.size > 0 }

      add_text(edit runs, run.text, run.is_italic)
    }
  }

  runs
}

pub fn plain_text(words: [Word]) -> Text { joined(words).map(run => run.text).join("") }

fn add_text(edit runs: List<Run>, text: Str, is_italic: Bool) {
  claim runs.size > 0
  claim runs.flat_map(run_glyphs)
    == (old runs).flat_map(run_glyphs) + run_glyphs(Run { text, is_italic })

  if edit runs.last() is some(last) and last.is_italic == is_italic {
    proof utf8_chars_join(last.text, text)
    last.text.add(text)
  } else {
    runs.push(Run { text, is_italic })
  }
}

// Chinese and Japanese have no spaces, and a dash is often typed without any.
fn can_wrap_between(before: Char, after: Char) -> Bool {
  if before == '—' { return after is 'a'..='z' | 'A'..='Z' }
  is_kana_or_ideograph(after)
    and (is_kana_or_ideograph(before) or before is '、' | '。' | '，' | '\u{3099}'..='\u{309c}')
}

// These may begin a row, so they're fewer than `is_chinese_or_japanese` takes in letters.stet. That
// has the marks too, such as ー, 々 and the voicing marks from U+3099 to U+309C, which belong to
// the character before them. It also has the rarer blocks, in which a line isn't wrapped.
fn is_kana_or_ideograph(char: Char) -> Bool {
  char is '\u{3041}'..='\u{3096}' | '\u{309d}'..='\u{30fa}' | '\u{3400}'..='\u{9fff}'
}
