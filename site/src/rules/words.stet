// Reads the words of one line, with their italics and the spaces between them.
import ./letters { is_gap, read_letters }

const spaces_in_tab = 4

// A stretch of text that's all upright or all italic.
pub data Run { text: Text, is_italic: Bool = false }

// A line may be wrapped between two words, and never inside one. `spaces` come before it.
pub data Word { spaces: Size, runs: List<Run> }

pub fn read_words(text: Str) -> List<Word> {
  var words = List<Word>(), spaces: Size = 0, previous: Char = ' '
  for letter in read_letters(text) {
    if is_gap(letter.char) {
      spaces += if letter.char == '\t' { spaces_in_tab } else { 1 }
      continue
    }

    if words.is_empty() or spaces > 0 or can_wrap_between(previous, letter.char) {
      words.push(Word { spaces: if words.is_empty() { 0 } else { spaces }, runs: [] })
    }

    add_text(edit words[words.size - 1].runs, "{letter.char}", letter.is_italic)
    (spaces, previous) = (0, letter.char)
  }

  words
}

// Joins words into as few runs as their italics allow, without the spaces before the first.
pub fn joined(words: [Word]) -> List<Run> {
  var runs = List<Run>()
  for word in words {
    if edit runs.last() is some(last) { last.text.add(" ".repeat(word.spaces)) }
    for run in word.runs { add_text(edit runs, run.text, run.is_italic) }
  }

  runs
}

pub fn plain_text(words: [Word]) -> Text { joined(words).map(run => run.text).join("") }

fn add_text(edit runs: List<Run>, text: Str, is_italic: Bool) {
  if edit runs.last() is some(last) and last.is_italic == is_italic {
    last.text.add(text)
  } else {
    runs.push(Run { text, is_italic })
  }
}

// Chinese and Japanese have no spaces, and a dash is often typed without any.
fn can_wrap_between(before: Char, after: Char) -> Bool {
  if before == '—' { return after is 'a'..='z' | 'A'..='Z' }
  is_ideograph(after) and (is_ideograph(before) or before is '、' | '。' | '，')
}

fn is_ideograph(char: Char) -> Bool { char is '\u{3041}'..='\u{30fa}' | '\u{3400}'..='\u{9fff}' }
