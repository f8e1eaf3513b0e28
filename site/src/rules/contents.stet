// Sets the table of contents.
import ./centered { wrap_words }
import ./design { Design }
import ./entry { SetEntry }
import ./wrapping { Segment }

// The heading of the contents, and the blank row under it.
pub const heading_rows = 2
const folio_room_in_ems = 3

// The last row of each entry has its folio.
pub data ContentsRow { position: Size, segment: Segment, has_folio: Bool }

pub fn contents_pages(entries: [SetEntry], design: Design) -> List<List<ContentsRow>> {
  // Each listed entry has one number, in the book's order, and no other has any.
  claim result.flat_map(numbered) == listed_positions(entries)

  var rows = List<ContentsRow>()
  for position, entry in entries {
    invariant numbered(rows) == range_list(0, position).filter(it => entries[it].is_listed)

    if entry.is_listed { rows.append(contents_rows(entry, position, design)) }
  }

  var pages = List<List<ContentsRow>>()
  for page in rows.chunks(max(1, design.depth() - heading_rows)) {
    invariant pages.flat_map(numbered) + numbered(_rest.remaining().flat_map(it => it))
      == numbered(rows)

    pages.push(page)
  }

  pages
}

// The positions of the entries whose folios are printed on these rows.
pub spec fn numbered(rows: [ContentsRow]) -> [Int] {
  rows.filter(row => row.has_folio).map(row => Int(row.position))
}

pub spec fn listed_positions(entries: [SetEntry]) -> [Int] {
  range_list(0, entries.size).filter(position => entries[position].is_listed)
}

fn contents_rows(entry: SetEntry, position: Size, design: Design) -> List<ContentsRow> {
  claim numbered(result) == [Int(position)]

  room = max(design.measure() - folio_room_in_ems * design.em(), design.measure() / 2)
  segments = wrap_words(entry.name_words, design.font(:verse), design.em(), room)
  var rows = List<ContentsRow>()
  for at, segment in segments {
    rows.push(ContentsRow { position, segment, has_folio: at == segments.size - 1 })
  }

  rows
}
