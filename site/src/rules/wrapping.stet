// Wraps one of the poet's lines to the width between the margins, which printers call the measure.
import ./length { Length }
import ./words { Word }

// `gap` is the space before the word, which is left out at the start of a row.
pub data SizedWord { word: Word, gap: Size, width: Size }

// What a line has on one row of the page. If it `is_wrap`, the page put it there and not the poet.
pub data Segment { words: List<SizedWord>, x: Length, width: Length, is_wrap: Bool }

pub fn span(words: [SizedWord]) -> Length {
  claim result == exact_span(words)

  first = words.first() else return 0
  words.sum(word => word.gap + word.width) - first.gap
}

// The words' widths, and the gaps between them.
pub spec fn exact_span(words: [SizedWord]) -> Int {
  if words.is_empty() { return 0 }
  words[0].width + words[1..].sum(word => word.gap + word.width)
}

// The line begins as near `start` as it can, and whatever doesn't fit hangs below it at `hang`.
pub fn wrap(words: [SizedWord], start: Length, hang: Length, measure: Length) -> List<Segment> {
  require words.size > 0 and start >= 0 and hang >= 0

  // Every word is kept, whole and in order.
  claim result.flat_map(segment => segment.words) == words
  claim result.size > 0

  // A line that fits is left alone, and one that doesn't is always wrapped, moved or squeezed.
  claim if start + span(words) <= measure {
    result.size == 1 and result[0].x == start and result[0].width == span(words)
  } else {
    result.size > 1 or result[0].x < start or result[0].width < span(words)
  }

  // The first row is the poet's, and every other is the page's.
  claim every i, segment in result { segment.is_wrap == (i > 0) }
  claim is_wrapped(result, start, hang, measure)

  if start + span(words) <= measure { return [fitted(words, start, measure)] }

  var segments = List<Segment>(), done = 0
  while done < words.size {
    invariant if 0 < done < words.size {
      is_full(
        segments[segments.size - 1],
        words[done],
        aim(segments.size - 1, start, hang),
        measure,
      )
    }

    x = if done == 0 { start } else { hang }
    count = max(1, count_fitting(words[done..], measure - x))
    segments.push(fitted(words[done..done + count], x, measure, is_wrap: done > 0))
    done += count
  }

  segments
}

// The first row is placed from `start` and each wrap from `hang`, and no word wraps needlessly.
pub spec fn is_wrapped(segments: [Segment], start: Length, hang: Length, measure: Length) -> Bool {
  are_in_place = every i, segment in segments {
    opens_in_place(segment, aim(i, start, hang), measure)
  }

  are_in_place and every i in 1..segments.size {
    is_full(segments[i - 1], segments[i].words[0], aim(i - 1, start, hang), measure)
  }
}

spec fn aim(row: Int, start: Length, hang: Length) -> Length {
  if row == 0 { start } else { hang }
}

// A row begins at `x` if its first word fits there. Otherwise that word has the row to itself and
// ends at the right margin, and is squeezed only if it's wider than the measure.
spec fn opens_in_place(row: Segment, x: Length, measure: Length) -> Bool {
  word = row.words.first() else return false
  if x + word.width <= measure {
    return row.x == x and row.width == span(row.words) and x + row.width <= measure
  }

  row.words.size == 1 and row.width == min(word.width, measure) and row.x + row.width == measure
}

spec fn is_full(row: Segment, next: SizedWord, x: Length, measure: Length) -> Bool {
  x + span(row.words) + next.gap + next.width > measure
}

fn count_fitting(words: [SizedWord], room: Length) -> Size {
  require words.size > 0
  claim result <= words.size
  claim if result > 0 { span(words[..result]) <= room }
  claim if result < words.size { span(words[..result + 1]) > room }

  var used = 0 - words[0].gap
  for at, word in words {
    used += word.gap + word.width
    if used > room { return at }
  }

  words.size
}

// A word is never hyphenated or cut. If it's too wide to begin at `x`, it moves left, and if it's
// wider than the measure itself, it's squeezed.
fn fitted(words: [SizedWord], x: Length, measure: Length, is_wrap: Bool = false) -> Segment {
  width = min(span(words), measure)
  Segment { words, x: min(x, measure - width), width, is_wrap }
}
