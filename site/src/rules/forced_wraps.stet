// Lists the lines that the page wrapped, moved or squeezed, and the width that would cure each.
import fields
import ./book { Book }
import ./entry { SetEntry }
import ./place { Place }
import ./setting { SetLine }
import ./words { plain_text }
import ./wrapping { Segment, exact_span }

const words_before_wrap = 2

pub data ForcedWrap {
  place: Place,
  poem: Text,
  // Such as "line 12" or "title".
  line: Text,
  folio: Int,
  // The last words that stayed on the line's own row, and then all of those that didn't.
  kept: Text,
  wrapped: Text,
  // The line begins left of where it should.
  is_moved: Bool,
  is_squeezed: Bool,
  // In millimeters. The line fits on a page of this width or more.
  cure: Int,
}

pub ForcedWrap is fields.Fields

pub fn forced_wraps(book: Book) -> List<ForcedWrap> {
  // Every line that didn't fit is listed once, in the book's order, and no other is.
  claim result.map(wrap => wrap.place) == book.entries.flat_map(forced_places)

  // Each entry is true of its line.
  claim every wrap in result { is_true_entry(wrap, book) }

  var wraps = List<ForcedWrap>()
  for position in 0..book.entries.size { wraps.append(wraps_in(position, book)) }

  wraps
}

pub spec fn forced_places(entry: SetEntry) -> [Place] {
  entry.lines()
    .filter(line => line.gave_way())
    .map(line => Place { entry: entry.id, source: line.source })
}

pub spec fn is_true_entry(wrap: ForcedWrap, book: Book) -> Bool {
  opaque
  any position, entry in book.entries {
    any line in entry.lines() { line.gave_way() and describes(wrap, line, position, book) }
  }
}

// It leads to the line and to its page, and its cure is the least width with room for its reach.
pub spec fn describes(wrap: ForcedWrap, line: SetLine, position: Int, book: Book) -> Bool {
  entry = book.entries.get(position) else return false
  room = (wrap.cure - book.design.inner - book.design.outer) * 1000
  wrap.place == Place { entry: entry.id, source: line.source }
    and book.opens_on(wrap.folio, position, line.source)
    and room - 1000 < line.reach <= room
    and wrap.is_moved == (line.segments[0].x < line.start)
    and wrap.is_squeezed == line.segments.any(segment => segment.width < exact_span(segment.words))
}

fn wraps_in(position: Size, book: Book) -> List<ForcedWrap> {
  require position < book.entries.size
  claim result.map(wrap => wrap.place) == forced_places(book.entries[position])
  claim every wrap in result { is_true_entry(wrap, book) }

  lines = book.entries[position].lines().filter(line => line.is_forced())
  lines.map(line => describe(line, position, book))
}

// The narrowest page, in millimeters, on which nothing in the book wraps.
pub fn width_without_wraps(book: Book) -> Int {
  spec room = (result - book.design.inner - book.design.outer) * 1000
  claim every entry in book.entries {
    every line in entry.lines() { line.reach <= room }
  }

  claim room == 0 or any entry in book.entries {
    any line in entry.lines() { line.reach > room - 1000 }
  }

  var furthest = 0
  for entry in book.entries {
    for line in entry.lines() { furthest = max(furthest, line.reach) }
  }

  book.design.width_for(furthest)
}

fn describe(line: SetLine, position: Int, book: Book) -> ForcedWrap {
  require 0 <= position < book.entries.size
  proved require book.entries[position].lines().has(line)
  claim describes(result, line, position, book)

  entry = book.entries[position]
  wrapped = line.segments.filter(segment => segment.is_wrap).flat_map(segment => segment.words)
  ForcedWrap {
    place: Place { entry: entry.id, source: line.source },
    poem: entry.name(),
    line: line_name(line),
    folio: book.folio_of(position, line.source),
    kept: last_kept(line.segments[0]),
    wrapped: plain_text(wrapped.map(sized => sized.word)),
    is_moved: line.is_moved(),
    is_squeezed: line.is_squeezed(),
    cure: book.design.width_for(line.reach),
  }
}

fn line_name(line: SetLine) -> Text {
  match line.kind {
    :title => "title"
    :section => "section heading"
    :epigraph | :direction => "epigraph"
    :verse => "line {line.number}"
    :step => "line {line.number}, step"
  }
}

fn last_kept(first: Segment) -> Text {
  text = plain_text(first.words.last_items(words_before_wrap).map(sized => sized.word))
  if first.words.size > words_before_wrap { "…{text}" } else { text }
}
