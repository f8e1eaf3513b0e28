// Reads the words of one line, with their italics and the spaces between them.

const spaces_in_tab = 4

// A stretch of text that's all upright or all italic.
pub data Run { text: Text, is_italic: Bool = false }

// A line may be wrapped between two words, and never inside one. `spaces` come before it.
pub data Word { spaces: Size, runs: List<Run> }

data Letter { char: Char, is_escaped: Bool = false, is_italic: Bool = false }

pub fn read_words(text: Str) -> List<Word> {
  var words = List<Word>(), spaces: Size = 0, previous: Char = ' '
  for letter in with_italics(unescaped(text)) {
    if is_gap(letter.char) {
      spaces += if letter.char == '\t' { spaces_in_tab } else { 1 }
      continue
    }

    if words.is_empty() or spaces > 0 or can_wrap_between(previous, letter.char) {
      words.push(Word { spaces: if words.is_empty() { 0 } else { spaces }, runs: [] })
    }

    add_text(edit words[words.size - 1].runs, "{letter.char}", letter.is_italic)
    (spaces, previous) = (0, letter.char)
  }

  words
}

// Joins words into as few runs as their italics allow, without the spaces before the first.
pub fn joined(words: [Word]) -> List<Run> {
  var runs = List<Run>()
  for word in words {
    if edit runs.last() is some(last) { last.text.add(" ".repeat(word.spaces)) }
    for run in word.runs { add_text(edit runs, run.text, run.is_italic) }
  }

  runs
}

pub fn plain_text(words: [Word]) -> Text { joined(words).map(run => run.text).join("") }

fn add_text(edit runs: List<Run>, text: Str, is_italic: Bool) {
  if edit runs.last() is some(last) and last.is_italic == is_italic {
    last.text.add(text)
  } else {
    runs.push(Run { text, is_italic })
  }
}

fn is_gap(char: Char) -> Bool { char is ' ' | '\t' }

// Chinese and Japanese have no spaces, and a dash is often typed without any.
fn can_wrap_between(before: Char, after: Char) -> Bool {
  if before == '—' { return after is 'a'..='z' | 'A'..='Z' }
  is_ideograph(after) and (is_ideograph(before) or before is '、' | '。' | '，')
}

fn is_ideograph(char: Char) -> Bool { char is '\u{3041}'..='\u{30fa}' | '\u{3400}'..='\u{9fff}' }

// A backslash makes the mark after it an ordinary character. Before anything else, it's kept.
fn unescaped(text: Str) -> List<Letter> {
  var letters = List<Letter>(), is_after_backslash = false
  for char in text.chars {
    is_escaped = is_after_backslash and char is '*' | '>' | '#' | '~' | '\\'
    if is_escaped { _ = letters.pop() }
    letters.push(Letter { char, is_escaped })
    is_after_backslash = char == '\\' and not is_escaped
  }

  letters
}

// Only a pair of stars that hugs its words is a mark. Any other star is the poet's, and stays.
fn with_italics(letters: [Letter]) -> List<Letter> {
  var styled = List<Letter>(), opening: Int? = none
  for at, letter in letters {
    if is_lone_star(letters, at) {
      if opening is some(start) and not is_gap(letters[at - 1].char) {
        _ = styled.remove(start)
        for index in start..styled.size { styled[index].is_italic = true }
        opening = none
        continue
      }

      if letters.get(at + 1) is some(next) and not is_gap(next.char) { opening = styled.size }
    }

    styled.push(letter)
  }

  styled
}

fn is_lone_star(letters: [Letter], at: Int) -> Bool {
  is_star(letters, at) and not is_star(letters, at - 1) and not is_star(letters, at + 1)
}

fn is_star(letters: [Letter], at: Int) -> Bool {
  letters.get(at) is some(letter) and letter.char == '*' and not letter.is_escaped
}
