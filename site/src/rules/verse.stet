// Reads a typed poem into the poet's lines, and numbers them.
import ./words { Word, read_words }

// A step is verse that carries on one row down from where the line before it ended. A note is a
// dedication, an epigraph or a date.
pub table Kind | is_verse: Bool {
  title        | false
  section      | false
  note         | false
  verse        | true
  step         | true
}

pub data Line {
  // The row of the editor that it was typed on, from 1. The title is at 0.
  source: Size,
  kind: Kind,
  // This counts spaces, each of which is set as half an em.
  indent: Size = 0,
  words: List<Word>,
}

pub const title_source = 0

// Word processors have other characters for a line break, and each one is the poet's.
pub fn with_plain_breaks(text: Str) -> Text {
  var plain: Text = text
  for other in ["\r\n", "\r", "\u{b}", "\u{2028}", "\u{2029}"] {
    plain = plain.replace(other, "\n")
  }

  plain
}

// Blank rows give no line, so a stanza break shows as a jump in `source`.
pub fn read_lines(title: Str, text: Str) -> List<Line> {
  var lines = List<Line>()
  if not title.is_blank() {
    lines.push(Line { source: title_source, kind: :title, words: read_words(title) })
  }

  for index, row in text.lines() {
    follows_verse = lines.last() is some(last) and last.kind.is_verse
    line = read_line(row, index + 1, follows_verse)
    if not line.words.is_empty() { lines.push(line) }
  }

  lines
}

fn read_line(row: Str, source: Size, follows_verse: Bool) -> Line {
  (indent, rest) = split_indent(row)
  (marked, text) = split_mark(rest)
  kind = if marked == :step and not follows_verse { Kind.verse } else { marked }
  Line { source, kind, indent, words: read_words(text) }
}

fn split_indent(row: Str) -> (Size, Str) {
  var indent: Size = 0, rest = row
  for char in row.chars {
    indent += indent_of(char) else break
    _ = rest.next_char()
  }

  (indent, rest)
}

// Poems that are pasted from elsewhere are often indented with no-break, en or em spaces.
table indent_of(char: Char) -> Size? {
  ' ' or '\u{a0}' or '\u{2002}'    => 1
  '\t' or '\u{2003}' or '\u{3000}' => 2
  '\u{200b}' or '\u{feff}'         => 0
  else                             => none
}

table mark_of(kind: Kind) -> Str {
  :step            => "> "
  :section         => "# "
  :note            => "~ "
  :title or :verse => ""
}

// A mark with no words after it is the poet's own character.
fn split_mark(text: Str) -> (Kind, Str) {
  for kind in [Kind.step, Kind.section, Kind.note] {
    if text.strip_prefix(mark_of(kind)) is some(rest) and not rest.is_blank() {
      return (kind, rest)
    }
  }

  (:verse, text)
}

// Gives each line the count of the poet's lines so far. It knows nothing of the page, so no wrap
// can change a number. Unless `counts_steps`, a step shares the number of the line it completes.
pub fn line_numbers(lines: [Line], counts_steps: Bool) -> List<Int> {
  claim result.size == lines.size
  claim every i in 0..lines.size {
    result[i] == lines[..i + 1].count(line => is_counted(line.kind, counts_steps))
  }

  var numbers = List<Int>(), count = 0
  for line in lines {
    if is_counted(line.kind, counts_steps) { count += 1 }
    numbers.push(count)
  }

  numbers
}

pub fn is_counted(kind: Kind, counts_steps: Bool) -> Bool {
  claim if kind == :verse { result }
  claim if kind == :step { result == counts_steps }
  claim if not kind.is_verse { not result }

  kind == :verse or (kind == :step and counts_steps)
}
