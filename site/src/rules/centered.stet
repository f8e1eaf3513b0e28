// Sets the pages whose rows are centered: the title page, the copyright notice, the dedication and
// each part.
import ./design { Design }
import ./length { Length, millimeter }
import ./place { title_source }
import ./setting { size_word }
import ./typeface { Font }
import ./unseen { shows_anything }
import ./words { Word, read_words }
import ./wrapping { Segment, wrap }

// These are sizes of type, in percent of the verse's.
const title_size = 220
const author_size = 120
const notice_size = 80
const dedication_size = 100
const part_title_size = 170
const epigraph_size = 90

// Large type needs little room between its rows, so the title page doesn't follow the design's
// spacing. This is in percent too.
const title_page_spacing = 120

// `source` is counted as `Place.source` is. `top` and `baseline` are from the page's top edge.
pub data CenteredRow {
  source: Size,
  segment: Segment,
  font: Font,
  top: Length,
  height: Length,
  baseline: Length,
}

// A short rule is drawn between the two, this far from the page's top edge.
pub data TitlePage { title: List<CenteredRow>, rule: Length, author: List<CenteredRow> }

// A blank row has no words.
data TypedRow { source: Size, words: List<Word>, size: Int }

// Rows that begin at the page's top edge, and the room that they take with their blank ones.
data Stack { rows: List<CenteredRow>, height: Length }

// Unlike the others, this page hangs from a quarter of the way down, and keeps a gap for its rule
// that doesn't shrink with the type. Even the smallest page has room for that gap.
pub fn title_page(title: Str, author: Str, design: Design) -> TitlePage {
  (top, gap) = (design.page_height() / 4, 3 * design.em())
  room = design.page_height() - design.bottom * millimeter - top - gap
  typed = [
    TypedRow { source: title_source, words: shown_words(title), size: title_size },
    TypedRow { source: 1, words: shown_words(author), size: author_size },
  ]

  // The gap and the bottom margin are measured to baselines, so each is at the foot of its row.
  var rows = shrunk_to_fit(
    typed.filter(row => not row.words.is_empty()),
    title_page_spacing,
    room,
    design,
  ).rows
  for edit row in rows { row.baseline = row.top + row.height }

  title_rows = rows.filter(row => row.source == title_source)
  TitlePage {
    rule: top + title_rows.sum(row => row.height) + gap - design.em(),
    author: lowered(rows[title_rows.size..], top + gap),
    title: lowered(title_rows, top),
  }
}

// Like the dedication, it has no rows if nothing in it shows.
pub fn notice_rows(text: Str, design: Design) -> List<CenteredRow> {
  stack = shrunk_to_fit(typed_rows(text, notice_size), design.spacing, design.text_height(), design)
  lowered(stack.rows, design.top * millimeter + design.text_height() - stack.height)
}

pub fn dedication_rows(text: Str, design: Design) -> List<CenteredRow> {
  in_the_middle(typed_rows(text, dedication_size), design)
}

pub fn part_rows(title: [Word], epigraph: Str, design: Design) -> List<CenteredRow> {
  var typed: List<TypedRow> = [
    TypedRow { source: title_source, words: title, size: part_title_size },
  ]
  if shows_anything(epigraph) {
    typed.push(TypedRow { source: title_source, words: [], size: epigraph_size })
    typed.append(typed_rows(epigraph, epigraph_size))
  }

  in_the_middle(typed, design)
}

fn centered(words: [Word], font: Font, design: Design) -> List<Segment> {
  var segments = wrap_words(words, font, 0, design.measure())
  for edit segment in segments { segment.x = (design.measure() - segment.width) / 2 }
  segments
}

pub fn wrap_words(words: [Word], font: Font, hang: Length, measure: Length) -> List<Segment> {
  sized = words.map(word => size_word(word, font))
  if sized.is_empty() { [] } else { wrap(sized, 0, hang, measure) }
}

fn shown_words(row: Str) -> List<Word> {
  if shows_anything(row) { read_words(row) } else { [] }
}

fn typed_rows(text: Str, size: Int) -> List<TypedRow> {
  var rows = List<TypedRow>()
  for index, row in text.lines() {
    rows.push(TypedRow { source: index + 1, words: shown_words(row), size })
  }

  rows
}

fn in_the_middle(typed: [TypedRow], design: Design) -> List<CenteredRow> {
  stack = shrunk_to_fit(typed, design.spacing, design.text_height(), design)
  lowered(stack.rows, design.top * millimeter + (design.text_height() - stack.height) / 2)
}

fn shrunk_to_fit(typed: [TypedRow], spacing: Int, room: Length, design: Design) -> Stack {
  require room >= 0

  // This ends, since rows take no room once their type has no size.
  var em = design.em()
  loop {
    stack = stacked(typed, em, spacing, design)
    if stack.height <= room { return stack }
    em = em * 95 / 100
  }
}

fn stacked(typed: [TypedRow], em: Length, spacing: Int, design: Design) -> Stack {
  var rows = List<CenteredRow>(), top = 0
  for row in typed {
    font = Font { face: design.face, em: em * row.size / 100 }
    height = font.em * spacing / 100
    if row.words.is_empty() { top += height }
    for segment in centered(row.words, font, design) {
      baseline = top + height / 2 + font.em / 4
      rows.push(CenteredRow { source: row.source, segment, font, top, height, baseline })
      top += height
    }
  }

  Stack { rows, height: top }
}

fn lowered(rows: [CenteredRow], drop: Length) -> List<CenteredRow> {
  rows.map(row => CenteredRow { ..row, top: row.top + drop, baseline: row.baseline + drop })
}
