// Sets a poem's lines across the page, with their indents, steps and wraps.
import ./design { Design }
import ./length { Length }
import ./typeface { Font }
import ./verse { Kind, Line, is_counted, line_numbers }
import ./words { Word }
import ./wrapping { Segment, SizedWord, clear_of, opens_in_place, span, wrap }

const hang_in_ems = 2

pub type SetLine {
  pub readonly source: Size,
  pub readonly kind: Kind,
  pub readonly number: Int,
  // Where it should begin, from the left margin.
  pub readonly start: Length,
  // Where it would end on a page so wide that nothing wrapped.
  pub readonly reach: Length,
  pub readonly segments: List<Segment>,
} where segments.size > 0
  claim every i, segment in @segments { segment.is_wrap == (i > 0) }

pub fn SetLine.words(self) -> List<Word> {
  @segments.flat_map(segment => segment.words).map(sized => sized.word)
}

// Whether the page had to do anything to make the line fit.
pub fn SetLine.is_forced(self) -> Bool { @segments.size > 1 or @is_moved() or @is_squeezed() }

pub fn SetLine.is_moved(self) -> Bool { @segments[0].x < @start }

pub fn SetLine.is_squeezed(self) -> Bool {
  @segments.any(segment => segment.width < span(segment.words))
}

fn SetLine.end(self) -> Length {
  last = @segments[@segments.size - 1]
  last.x + last.width
}

pub fn set_lines(lines: [Line], design: Design) -> List<SetLine> {
  // Each of the poet's lines comes out as one line, with the same words.
  claim result.size == lines.size
  claim every i in 0..lines.size { is_same_line(result[i], lines[i]) }

  // Its number counts the poet's lines, whatever has wrapped.
  claim every i in 0..lines.size {
    result[i].number == lines[..i + 1].count(line => is_counted(line.kind, design.counts_steps))
  }

  // A step aims for a space after the line above has ended, and any other line for its indent.
  claim every i in 0..lines.size {
    result[i].start
      == if i > 0 and lines[i].kind == :step {
        result[i - 1].end() + design.font(:step).space()
      } else {
        lines[i].indent * design.em() / 2
      }
  }

  claim every line in result {
    opens_in_place(line.segments[0], line.start, design.measure())
  }

  // A line counts as forced just when its words don't fit where it should begin.
  claim every line in result { line.is_forced() == is_too_long(line, design.measure()) }

  // So a page with room for a line's reach is its cure.
  claim every line in result { is_cured(line, design.measure()) }

  numbers = line_numbers(lines, design.counts_steps)
  indents = poets_indents(lines, design)
  var set = List<SetLine>()
  for at, line in lines {
    set.push(set_line(line, numbers[at], origin(line, set, design), indents, design))
  }

  set
}

spec fn is_same_line(set: SetLine, line: Line) -> Bool {
  set.source == line.source and set.kind == line.kind and set.words() == line.words
}

spec fn is_too_long(line: SetLine, measure: Length) -> Bool {
  words = line.segments.flat_map(segment => segment.words)
  first = words.first() else return false
  line.start + words.sum(word => word.gap + word.width) - first.gap > measure
}

spec fn is_cured(line: SetLine, measure: Length) -> Bool {
  line.reach > measure or (not is_too_long(line, measure) and line.end() == line.reach)
}

// Where a line should begin on this page, and where it would if nothing above it had wrapped.
data Origin { start: Length, unwrapped: Length }

fn origin(line: Line, above: [SetLine], design: Design) -> Origin {
  if line.kind == :step and above.last() is some(last) {
    space = design.font(:step).space()
    return Origin { start: last.end() + space, unwrapped: last.reach + space }
  }

  Origin { start: indent_of(line, design), unwrapped: indent_of(line, design) }
}

fn set_line(line: Line, number: Int, from: Origin, indents: [Length], design: Design) -> SetLine {
  claim is_same_line(result, line) and result.number == number and result.start == from.start
  claim opens_in_place(result.segments[0], from.start, design.measure())
  claim result.is_forced() == is_too_long(result, design.measure())
  claim result.reach >= from.unwrapped
  claim if from.start == from.unwrapped { is_cured(result, design.measure()) }

  font = design.font(line.kind)
  sized = line.words.map(word => size_word(word, font))
  hang = hanging_indent(from.start, indents, design)
  SetLine {
    source: line.source,
    kind: line.kind,
    number,
    start: from.start,
    reach: from.unwrapped + span(sized),
    segments: wrap(sized, from.start, hang, design.measure()),
  }
}

pub fn size_word(word: Word, font: Font) -> SizedWord {
  SizedWord { word, gap: word.spaces * font.space(), width: word.runs.sum(run => font.width(run)) }
}

fn indent_of(line: Line, design: Design) -> Length { line.indent * design.em() / 2 }

fn poets_indents(lines: [Line], design: Design) -> List<Length> {
  var indents = List<Length>()
  for line in lines {
    indent = indent_of(line, design)
    if line.kind == :verse and not indents.has(indent) { indents.push(indent) }
  }

  indents
}

// A wrap hangs from the start of its own line. If that would leave it less than a third of the
// measure, it hangs from the margin instead. Only if the poet's indents leave no clear place
// there either may it come near one of them.
fn hanging_indent(start: Length, indents: [Length], design: Design) -> Length {
  claim result == design.measure() * 2 / 3
    or every indent in indents { (result - indent).abs() >= design.em() }

  (em, deepest) = (design.em(), design.measure() * 2 / 3)
  from_start = clear_of(indents, start + hang_in_ems * em, em)
  if from_start <= deepest { return from_start }
  min(clear_of(indents, hang_in_ems * em, em), deepest)
}
