// Reads a typed poem into the poet's lines, and numbers them.
import ./place { title_source }
import ./spaces { is_space, spaces_in, split_indent }
import ./spelling { are_words_of, has_print, is_printed }
import ./unseen { from_first_seen, shows_anything }
import ./words { Word, read_words }

// A step is verse that carries on one row down from where the line before it ended. A `~` line is a
// stage direction if it's inside a stanza. Any other is called an epigraph, as it is on the page,
// though the poet may mean it as a dedication or a date.
pub table Kind | is_verse: Bool | is_in_stanza: Bool {
  title        | false          | false
  section      | false          | false
  epigraph     | false          | false
  direction    | false          | true
  verse        | true           | true
  step         | true           | true
}

pub data Line {
  // The row of the editor that it was typed on, from 1. The title is at 0.
  source: Size,
  // How many of the poem's rows above that one are page marks.
  page_marks: Size = 0,
  kind: Kind,
  // This counts spaces, each of which is set as half an em.
  indent: Size = 0,
  words: List<Word>,
} where page_marks <= source

pub const page_mark = "[new page]"

// Blank rows and page marks give no line, so a stanza break shows as a jump in `source` that
// `page_marks` doesn't account for.
pub fn read_lines(title: Str, text: Str) -> List<Line> {
  // There's one line for the title and for each row that shows anything but a page mark, in order,
  // and no other.
  spec rows = text.lines()
  claim result.map(line => Int(line.source))
    == (if has_print(utf8_chars(title)) { [0] } else { [] })
      + range_list(1, rows.size + 1).filter(source => gives_a_line(rows[source - 1]))
  claim every later in 0..result.size {
    every earlier in 0..later { result[earlier].source < result[later].source }
  }

  // Each has the words, the indent and the kind that were typed there.
  claim every i, line in result {
    is_as_typed(undirected(line), title, rows, i > 0 and result[i - 1].kind.is_verse)
  }

  // Each knows of every page mark above it.
  claim every line in result {
    line.page_marks == marks_among(rows[..max(0, line.source - 1)])
  }

  // A `~` line is a direction just when it's inside a stanza.
  claim has_true_directions(result)

  var lines = List<Line>(), page_marks: Size = 0
  if shows_anything(title) {
    lines.push(Line { source: title_source, kind: :title, words: read_words(title) })
  }

  for index, row in text.lines() {
    invariant page_marks == marks_among(rows[..index]) and page_marks <= index
    invariant lines.map(line => Int(line.source))
      == (if has_print(utf8_chars(title)) { [0] } else { [] })
        + range_list(1, index + 1).filter(source => gives_a_line(rows[source - 1]))
    invariant every later in 0..lines.size {
      lines[later].source <= index
        and every earlier in 0..later { lines[earlier].source < lines[later].source }
    }

    invariant every line in lines {
      line.page_marks == marks_among(rows[..max(0, line.source - 1)])
    }

    invariant every i, line in lines {
      is_as_typed(line, title, rows, i > 0 and lines[i - 1].kind.is_verse)
    }

    if is_page_mark(row) {
      page_marks += 1
    } else if shows_anything(row) {
      follows_verse = lines.last() is some(last) and last.kind.is_verse
      lines.push(read_line(row, index + 1, page_marks, follows_verse))
    }
  }

  with_directions(lines)
}

spec fn gives_a_line(row: Str) -> Bool {
  has_print(utf8_chars(row)) and not spells_page_mark(utf8_chars(row))
}

pub spec fn marks_among(rows: [Str]) -> Int { rows.count(row => spells_page_mark(utf8_chars(row))) }

// The row has just those characters, with nothing that shows before or after them.
spec fn spells_page_mark(row: [Int]) -> Bool {
  opaque
  start = row.find_where(is_printed) else return false
  mark = utf8_chars("[new page]")
  end = start + mark.size
  end <= row.size and row[start..end] == mark and not has_print(row[end..])
}

pub fn is_page_mark(row: Str) -> Bool {
  claim result == spells_page_mark(utf8_chars(row))

  text = from_first_seen(row)
  proof starts_as_its_chars_do(text, page_mark)
  after = text.strip_prefix(page_mark) else return false
  not shows_anything(after)
}

proof fn starts_as_its_chars_do(text: [u8], start: [u8]) {
  require is_utf8(text) and every byte in start { byte < 128 }

  spec (codes, wanted) = (utf8_chars(text), utf8_chars(start))
  claim if wanted.size <= codes.size and codes[..wanted.size] == wanted {
    start.size <= text.size and text[..start.size] == start
  }

  if start.size > 0 and text.size > 0 and text[0] < 128 {
    starts_as_its_chars_do(text[1..], start[1..])
  }
}

fn with_directions(take typed: List<Line>) -> List<Line> {
  proved require every line in typed { line.kind != :direction }
  claim result.size == typed.size and every i, line in result { undirected(line) == typed[i] }
  claim has_true_directions(result)

  // `above` is the last line of verse, so long as only epigraphs have come directly under it.
  var lines = List<Line>(), above: Int? = none
  spec before = typed
  for at, line in take typed {
    invariant lines.size == at and every i, it in lines { undirected(it) == before[i] }
    invariant has_true_directions(lines)
    invariant if above is some(verse) { has_epigraphs_under(lines, verse, at) }
    invariant every verse in 0..at {
      if has_epigraphs_under(lines, verse, at) { above == verse }
    }

    if at > 0 and unmarked_row(line) != unmarked_row(lines[at - 1]) + 1 { above = none }
    if line.kind.is_verse {
      for inside in (above else at) + 1..at { lines[inside].kind = :direction }
      above = at
    } else if line.kind != :epigraph {
      above = none
    }

    lines.push(line)
  }

  lines
}

// The row that it would be on if the page marks were taken out.
fn unmarked_row(line: Line) -> Int { Int(line.source) - line.page_marks }

spec fn undirected(line: Line) -> Line {
  if line.kind == :direction { Line { ..line, kind: :epigraph } } else { line }
}

// Each direction has more of its stanza directly above and below, and no epigraph has verse there.
spec fn has_true_directions(lines: [Line]) -> Bool {
  are_inside = every at, line in lines {
    if line.kind == :direction { goes_on(lines, at) and goes_on(lines, at + 1) }
  }

  are_inside and every below in 0..lines.size {
    every above in 0..below - 1 {
      is_verse_next = lines[below].kind.is_verse and is_next_row(lines, below)
      not (has_epigraphs_under(lines, above, below) and is_verse_next)
    }
  }
}

spec fn goes_on(lines: [Line], at: Int) -> Bool {
  is_next_row(lines, at) and lines[at - 1].kind.is_in_stanza and lines[at].kind.is_in_stanza
}

// It's a line of verse, and each row under it is an epigraph, up to `end`.
spec fn has_epigraphs_under(lines: [Line], verse: Int, end: Int) -> Bool {
  0 <= verse < end <= lines.size
    and lines[verse].kind.is_verse
    and every at in verse + 1..end { lines[at].kind == :epigraph and is_next_row(lines, at) }
}

// Nothing but page marks was typed between this line and the one before.
spec fn is_next_row(lines: [Line], at: Int) -> Bool {
  0 < at < lines.size
    and lines[at].source - lines[at - 1].source - 1
      == lines[at].page_marks - lines[at - 1].page_marks
}

spec fn is_as_typed(line: Line, title: Str, rows: [Str], follows_verse: Bool) -> Bool {
  if line.words.is_empty() or line.source > rows.size { return false }
  if line.source > 0 {
    return is_line_of(line, utf8_chars(rows[line.source - 1]), follows_verse)
  }

  line.kind == :title and line.indent == 0 and are_words_of(line.words, utf8_chars(title))
}

// A row is an indent that prints nothing, then perhaps a mark and a space, and then the words.
spec fn is_line_of(line: Line, row: [Int], follows_verse: Bool) -> Bool {
  opaque
  start = row.find_where(code => spaces_in(code) is none) else return false
  (indent, rest) = (row[..start], row[start..])
  marked = kind_marked(rest)
  line.indent == indent.sum(code => spaces_in(code) else 0)
    and indent.all(is_space)
    and not is_space(rest[0])
    and line.kind == (if marked == :step and not follows_verse { Kind.verse } else { marked })
    and are_words_of(line.words, if marked == :verse { rest } else { rest[2..] })
}

spec fn kind_marked(rest: [Int]) -> Kind {
  if rest.size < 2 or rest[1] != ' ' or rest[2..].all(is_blank_char) { return :verse }
  match rest[0] {
    '>' => :step
    '#' => :section
    '~' => :epigraph
    else => :verse
  }
}

fn read_line(row: Str, source: Size, page_marks: Size, follows_verse: Bool) -> Line {
  proved require not row.is_blank() and page_marks <= source
  claim result.source == source and result.page_marks == page_marks and result.words.size > 0
  claim is_line_of(result, utf8_chars(row), follows_verse)

  (indent, rest) = split_indent(row)
  (marked, text) = split_mark(rest)
  kind = if marked == :step and not follows_verse { Kind.verse } else { marked }
  Line { source, page_marks, kind, indent, words: read_words(text) }
}

table mark_of(kind: Kind) -> Str {
  :step                   => "> "
  :section                => "# "
  :epigraph or :direction => "~ "
  :title or :verse        => ""
}

// A mark with no words after it is the poet's own character.
fn split_mark(text: Str) -> (Kind, Str) {
  claim result.0 == kind_marked(utf8_chars(text))
  claim utf8_chars(result.1) == utf8_chars(text)[if result.0 == :verse { 0 } else { 2 }..]

  for kind in [Kind.step, Kind.section, Kind.epigraph] {
    if text.strip_prefix(mark_of(kind)) is some(rest) and not rest.is_blank() {
      return (kind, rest)
    }
  }

  (:verse, text)
}

// Gives each line the count of the poet's lines so far. It knows nothing of the page, so no wrap
// can change a number. Unless `counts_steps`, a step shares the number of the line it completes.
pub fn line_numbers(lines: [Line], counts_steps: Bool) -> List<Int> {
  claim result.size == lines.size
  claim every i in 0..lines.size {
    result[i] == lines[..i + 1].count(line => is_counted(line.kind, counts_steps))
  }

  var numbers = List<Int>(), count = 0
  for line in lines {
    if is_counted(line.kind, counts_steps) { count += 1 }
    numbers.push(count)
  }

  numbers
}

pub fn is_counted(kind: Kind, counts_steps: Bool) -> Bool {
  claim if kind == :verse { result }
  claim if kind == :step { result == counts_steps }
  claim if not kind.is_verse { not result }

  kind == :verse or (kind == :step and counts_steps)
}
