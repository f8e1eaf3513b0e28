// Sets the title page and the table of contents.
import ./design { Design }
import ./length { Length }
import ./poem { SetPoem }
import ./setting { size_word }
import ./typeface { Font }
import ./words { Word, read_words }
import ./wrapping { Segment, wrap }

// The heading of the contents, and the blank row under it.
pub const heading_rows = 2
const folio_room_in_ems = 3

// The last row of each entry has the poem's folio.
pub data ContentsRow { position: Size, segment: Segment, has_folio: Bool }

pub data Display { font: Font, segments: List<Segment> }

// Centers the text, in type of `percent` times the book's size.
pub fn display(text: Str, percent: Int, design: Design) -> Display {
  font = Font { face: design.face, em: design.em() * percent / 100 }
  var segments = wrap_words(read_words(text), font, 0, design.measure())
  for edit segment in segments { segment.x = (design.measure() - segment.width) / 2 }
  Display { font, segments }
}

pub fn contents_pages(poems: [SetPoem], design: Design) -> List<List<ContentsRow>> {
  room = max(design.measure() - folio_room_in_ems * design.em(), design.measure() / 2)
  var rows = List<ContentsRow>()
  for position, poem in poems {
    segments = wrap_words(poem.name_words, design.font(:verse), design.em(), room)
    for at, segment in segments {
      rows.push(ContentsRow { position, segment, has_folio: at == segments.size - 1 })
    }
  }

  var pages = List<List<ContentsRow>>()
  for page in rows.chunks(max(1, design.depth() - heading_rows)) { pages.push(page) }
  pages
}

fn wrap_words(words: [Word], font: Font, hang: Length, measure: Length) -> List<Segment> {
  sized = words.map(word => size_word(word, font))
  if sized.is_empty() { [] } else { wrap(sized, 0, hang, measure) }
}
