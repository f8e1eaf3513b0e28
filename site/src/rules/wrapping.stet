// Wraps one of the poet's lines to the width between the margins, which printers call the measure.
import ./length { Length }
import ./words { Word }

// `gap` is the space before the word, which is left out at the start of a row.
pub data SizedWord { word: Word, gap: Size, width: Size }

// What a line has on one row of the page. If it `is_wrap`, the page put it there and not the poet.
pub data Segment { words: List<SizedWord>, x: Length, width: Length, is_wrap: Bool }

pub fn span(words: [SizedWord]) -> Length {
  first = words.first() else return 0
  words.sum(word => word.gap + word.width) - first.gap
}

// The line begins as near `start` as it can, and whatever doesn't fit hangs below it at `hang`.
pub fn wrap(words: [SizedWord], start: Length, hang: Length, measure: Length) -> List<Segment> {
  require words.size > 0 and start >= 0

  // Every word is kept, whole and in order.
  claim result.flat_map(segment => segment.words) == words
  claim result.size > 0

  // A line that fits is left alone, and one that doesn't is always wrapped, moved or squeezed.
  claim if start + span(words) <= measure {
    result.size == 1 and result[0].x == start and result[0].width == span(words)
  } else {
    result.size > 1 or result[0].x < start or result[0].width < span(words)
  }

  // The first row is the poet's, and every other is the page's.
  claim every i, segment in result { segment.is_wrap == (i > 0) }
  claim opens_in_place(result[0], start, measure)
  claim every segment in result { is_in_place(segment, hang, measure) }

  if start + span(words) <= measure { return [fitted(words, start, measure)] }

  var segments = List<Segment>(), done = 0
  while done < words.size {
    invariant done == 0 or opens_in_place(segments[0], start, measure)

    x = if done == 0 { start } else { hang }
    count = max(1, count_fitting(words[done..], measure - x))
    segments.push(fitted(words[done..done + count], x, measure, is_wrap: done > 0))
    done += count
  }

  segments
}

// A line begins at `start` if its first word fits there. Otherwise that word has the row to itself
// and ends at the right margin, and is squeezed only if it's wider than the measure.
pub spec fn opens_in_place(first: Segment, start: Length, measure: Length) -> Bool {
  word = first.words.first() else return false
  if start + word.width <= measure { return first.x == start and first.width == span(first.words) }
  first.words.size == 1
    and first.width == min(word.width, measure)
    and first.x + first.width == measure
}

// Nothing passes the right margin, and a wrap leaves its hanging indent only to stay inside that.
spec fn is_in_place(segment: Segment, hang: Length, measure: Length) -> Bool {
  end = segment.x + segment.width
  end <= measure and (not segment.is_wrap or segment.x == hang or end == measure)
}

fn count_fitting(words: [SizedWord], room: Length) -> Size {
  require words.size > 0
  claim result <= words.size
  claim if result > 0 { span(words[..result]) <= room }
  claim if result < words.size { span(words[..result + 1]) > room }

  var used = 0 - words[0].gap
  for at, word in words {
    used += word.gap + word.width
    if used > room { return at }
  }

  words.size
}

// A word is never hyphenated or cut. If it's too wide to begin at `x`, it moves left, and if it's
// wider than the measure itself, it's squeezed.
fn fitted(words: [SizedWord], x: Length, measure: Length, is_wrap: Bool = false) -> Segment {
  width = min(span(words), measure)
  Segment { words, x: min(x, measure - width), width, is_wrap }
}

// The first place from `least` on that's an em or more from each of the poet's own indents, so that
// a reader can't take a wrap for one of those.
pub fn clear_of(indents: [Length], least: Length, em: Length) -> Length {
  claim result >= least
  claim every indent in indents { (result - indent).abs() >= em }

  var x = least
  loop {
    near = indents.first_where(indent => (x - indent).abs() < em) else return x
    x = near + em
  }
}
