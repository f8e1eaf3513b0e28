// Lists the lines that the page wrapped, moved or squeezed, and the width that would cure each.
import fields
import ./book { Book }
import ./collection { Place }
import ./setting { SetLine }
import ./words { plain_text }
import ./wrapping { Segment }

const words_before_wrap = 2

pub data ForcedWrap {
  place: Place,
  poem: Text,
  // Such as "line 12" or "title".
  line: Text,
  folio: Int,
  // The last words that stayed on the line's own row, and then all of those that didn't.
  kept: Text,
  wrapped: Text,
  // The line begins left of where it should.
  is_moved: Bool,
  is_squeezed: Bool,
  // In millimeters. The line fits on a page of this width or more.
  cure: Int,
}

pub ForcedWrap is fields.Fields

pub fn forced_wraps(book: Book) -> List<ForcedWrap> {
  var wraps = List<ForcedWrap>()
  for position in 0..book.poems.size { wraps.append(wraps_in(position, book)) }
  wraps
}

fn wraps_in(position: Size, book: Book) -> List<ForcedWrap> {
  require position < book.poems.size

  // Every line that didn't fit is listed once, with its own place and cure.
  spec forced = book.poems[position].lines.filter(line => line.is_forced())
  claim result.size == forced.size
  claim every i, wrap in result {
    is_linked = wrap.place.poem == book.poems[position].id and wrap.place.source == forced[i].source
    is_linked and wrap.cure == book.design.width_for(forced[i].reach)
  }

  lines = book.poems[position].lines.filter(line => line.is_forced())
  lines.map(line => describe(line, position, book))
}

// The narrowest page, in millimeters, on which nothing in the book wraps.
pub fn width_without_wraps(book: Book) -> Int {
  var furthest = 0
  for poem in book.poems {
    for line in poem.lines { furthest = max(furthest, line.reach) }
  }

  book.design.width_for(furthest)
}

fn describe(line: SetLine, position: Int, book: Book) -> ForcedWrap {
  poem = book.poems[position]
  wrapped = line.segments.filter(segment => segment.is_wrap).flat_map(segment => segment.words)
  ForcedWrap {
    place: Place { poem: poem.id, source: line.source },
    poem: poem.name,
    line: line_name(line),
    folio: book.folio_of(position, line.source),
    kept: last_kept(line.segments[0]),
    wrapped: plain_text(wrapped.map(sized => sized.word)),
    is_moved: line.is_moved(),
    is_squeezed: line.is_squeezed(),
    cure: book.design.width_for(line.reach),
  }
}

fn line_name(line: SetLine) -> Text {
  match line.kind {
    :title => "title"
    :section => "section heading"
    :note => "epigraph"
    :verse => "line {line.number}"
    :step => "line {line.number}, step"
  }
}

fn last_kept(first: Segment) -> Text {
  text = plain_text(first.words.last_items(words_before_wrap).map(sized => sized.word))
  if first.words.size > words_before_wrap { "…{text}" } else { text }
}
