// Reads prose into its paragraphs, and sets each across the page.
import ./design { Design }
import ./hanging { hanging_indent }
import ./place { title_source }
import ./setting { size_word }
import ./spaces { spaces_in, split_indent }
import ./spelling { are_words_of, has_print }
import ./typeface { Font }
import ./unseen { shows_anything }
import ./words { Word, read_words }
import ./wrapping { Segment, is_wrapped, wrap }

// The title counts as one. `source` and `indent` are counted as a `Line`'s are.
pub data Paragraph { source: Size, indent: Size = 0, words: List<Word> } where words.size > 0

// What a paragraph has on one row of the page.
pub data ProseRow { source: Size, segment: Segment }

pub fn read_paragraphs(title: Str, text: Str) -> List<Paragraph> {
  // There's one for the title and for each row that shows anything, in order, and no other.
  spec rows = text.lines()
  claim result.map(paragraph => Int(paragraph.source))
    == (if has_print(utf8_chars(title)) { [0] } else { [] })
      + range_list(1, rows.size + 1).filter(source => has_print(utf8_chars(rows[source - 1])))
  claim every paragraph in result { is_as_typed(paragraph, title, rows) }

  var paragraphs = List<Paragraph>()
  if shows_anything(title) {
    paragraphs.push(Paragraph { source: title_source, words: read_words(title) })
  }

  for index, row in text.lines() {
    if shows_anything(row) { paragraphs.push(read_paragraph(row, index + 1)) }
  }

  paragraphs
}

spec fn is_as_typed(paragraph: Paragraph, title: Str, rows: [Str]) -> Bool {
  if paragraph.source > rows.size { return false }
  if paragraph.source > 0 {
    return is_paragraph_of(paragraph, utf8_chars(rows[paragraph.source - 1]))
  }

  paragraph.indent == 0 and are_words_of(paragraph.words, utf8_chars(title))
}

// A row is an indent and then its words, with no mark between them.
spec fn is_paragraph_of(paragraph: Paragraph, row: [Int]) -> Bool {
  opaque
  start = row.find_where(code => spaces_in(code) is none) else return false
  paragraph.indent == row[..start].sum(code => spaces_in(code) else 0)
    and are_words_of(paragraph.words, row[start..])
}

fn read_paragraph(row: Str, source: Size) -> Paragraph {
  proved require not row.is_blank()
  claim result.source == source and is_paragraph_of(result, utf8_chars(row))

  (indent, rest) = split_indent(row)
  Paragraph { source, indent, words: read_words(rest) }
}

pub fn prose_font(source: Int, design: Design) -> Font {
  design.font(if source == title_source { :title } else { :verse })
}

pub fn rows_of(paragraph: Paragraph, design: Design) -> List<ProseRow> {
  claim result.flat_map(words_in) == paragraph.words
  claim every row in result {
    row.source == paragraph.source and is_between_margins(row, design)
  }

  // Only the first row is indented, and each is as full as it can be.
  claim if paragraph.source != title_source {
    is_wrapped(
      result.map(row => row.segment),
      paragraph.indent * design.em() / 2,
      0,
      design.measure(),
    )
  }

  font = prose_font(paragraph.source, design)
  sized = paragraph.words.map(word => size_word(word, font))
  hang = if paragraph.source == title_source {
    hanging_indent(0, [], design, proof_only([]))
  } else {
    0
  }

  segments = wrap(sized, paragraph.indent * design.em() / 2, hang, design.measure())
  var rows = List<ProseRow>()
  for at, segment in segments {
    invariant rows.flat_map(words_in) == segments[..at].flat_map(it => it.words).map(it => it.word)

    rows.push(ProseRow { source: paragraph.source, segment })
  }

  rows
}

pub spec fn words_in(row: ProseRow) -> [Word] { row.segment.words.map(sized => sized.word) }

pub spec fn is_between_margins(row: ProseRow, design: Design) -> Bool {
  row.segment.x >= 0 and row.segment.x + row.segment.width <= design.measure()
}
