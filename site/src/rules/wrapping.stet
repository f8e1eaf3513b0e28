// Wraps one of the poet's lines to the width between the margins, which printers call the measure.
import ./length { Length }
import ./words { Word }

// `gap` is the space before the word, which is left out at the start of a row.
pub data SizedWord { word: Word, gap: Size, width: Size }

// What a line has on one row of the page. If it `is_wrap`, the page put it there and not the poet.
pub data Segment { words: List<SizedWord>, x: Length, width: Length, is_wrap: Bool }

pub fn span(words: [SizedWord]) -> Length {
  first = words.first() else return 0
  words.sum(word => word.gap + word.width) - first.gap
}

// The line begins at `start`, and whatever doesn't fit hangs below it at `hang`.
pub fn wrap(words: [SizedWord], start: Length, hang: Length, measure: Length) -> List<Segment> {
  require words.size > 0

  // Every word is kept, whole and in order.
  claim result.flat_map(segment => segment.words) == words
  claim result.size > 0

  // A line that fits is left alone, and one that doesn't is always marked as wrapped.
  claim if start + span(words) <= measure {
    result.size == 1 and not result[0].is_wrap and result[0].width == span(words)
  } else {
    result[result.size - 1].is_wrap
  }

  // The first row is the poet's, and every other is the page's.
  claim every i, segment in result { segment.is_wrap == (i > 0) }
  claim every segment in result { is_in_place(segment, start, hang, measure) }

  if start + span(words) <= measure { return [opening(words, start)] }

  var segments = List<Segment>(), done = count_fitting(words, measure - start)
  if done > 0 { segments.push(opening(words[..done], start)) }

  while done < words.size {
    count = max(1, count_fitting(words[done..], measure - hang))
    segments.push(hanging(words[done..done + count], hang, measure))
    done += count
  }

  segments
}

// Nothing passes the right margin, and a wrap leaves its hanging indent only to stay inside that.
spec fn is_in_place(segment: Segment, start: Length, hang: Length, measure: Length) -> Bool {
  end = segment.x + segment.width
  if end > measure { return false }
  if segment.is_wrap { segment.x == hang or end == measure } else { segment.x == start }
}

fn count_fitting(words: [SizedWord], room: Length) -> Size {
  require words.size > 0
  claim result <= words.size
  claim if result > 0 { span(words[..result]) <= room }
  claim if result < words.size { span(words[..result + 1]) > room }

  var used = 0 - words[0].gap
  for at, word in words {
    used += word.gap + word.width
    if used > room { return at }
  }

  words.size
}

fn opening(words: [SizedWord], start: Length) -> Segment {
  Segment { words, x: start, width: span(words), is_wrap: false }
}

// A word is never hyphenated or cut. If it's too wide to hang, it moves left, and if it's wider
// than the measure itself, it's squeezed.
fn hanging(words: [SizedWord], hang: Length, measure: Length) -> Segment {
  width = min(span(words), measure)
  Segment { words, x: min(hang, measure - width), width, is_wrap: true }
}

// The first place from `least` on that's an em or more from each of the poet's own indents, so that
// a reader can't take a wrap for one of those.
pub fn clear_of(indents: [Length], least: Length, em: Length) -> Length {
  claim result >= least
  claim every indent in indents { (result - indent).abs() >= em }

  var x = least
  loop {
    near = indents.first_where(indent => (x - indent).abs() < em) else return x
    x = near + em
  }
}
