// Sets a poem's lines across the page, with their indents, steps and wraps.
import ./design { Design, PageSide }
import ./hanging { hanging_indent, hangs_in_place, indent_of, is_distinct, poets_indents }
import ./length { Length }
import ./typeface { Font }
import ./verse { Kind, Line, is_counted, line_numbers }
import ./words { Word }
import ./wrapping { Segment, SizedWord, exact_span, is_wrapped, span, wrap }

pub type SetLine {
  pub readonly source: Size,
  pub readonly page_marks: Size,
  pub readonly kind: Kind,
  pub readonly number: Int,
  // Where it should begin, from the left margin.
  pub readonly start: Length,
  // Where its wraps should begin.
  pub readonly hang: Length,
  // Where it would end on a page so wide that nothing wrapped.
  pub readonly reach: Length,
  pub readonly segments: List<Segment>,
} where segments.size > 0 and page_marks <= source
  claim every i, segment in @segments { segment.is_wrap == (i > 0) }

pub fn SetLine.words(self) -> List<Word> {
  @segments.flat_map(segment => segment.words).map(sized => sized.word)
}

// Whether the page had to do anything to make the line fit.
pub fn SetLine.is_forced(self) -> Bool {
  claim result == @gave_way()

  @segments.size > 1 or @is_moved() or @is_squeezed()
}

// The same as `is_forced`, for claims.
pub spec fn SetLine.gave_way(self) -> Bool {
  @segments.size > 1
    or @segments[0].x < @start
    or @segments[0].width < exact_span(@segments[0].words)
}

pub fn SetLine.is_moved(self) -> Bool { @segments[0].x < @start }

pub fn SetLine.is_squeezed(self) -> Bool {
  @segments.any(segment => segment.width < span(segment.words))
}

fn SetLine.end(self) -> Length {
  spec foot = @segments[@segments.size - 1]
  claim result == foot.x + foot.width

  last = @segments[@segments.size - 1]
  last.x + last.width
}

pub fn set_lines(lines: [Line], design: Design) -> List<SetLine> {
  // Each of the poet's lines comes out as one line, with the same words.
  claim result.size == lines.size
  claim every i in 0..lines.size { is_same_line(result[i], lines[i]) }
  claim every line in result { is_measured(line, design.font(line.kind)) }

  // Its number counts the poet's lines, whatever has wrapped.
  claim every i in 0..lines.size {
    result[i].number == lines[..i + 1].count(line => is_counted(line.kind, design.counts_steps))
  }

  // A step aims for a space after the line above has ended, and any other line for its indent.
  claim every i in 0..lines.size {
    result[i].start
      == if i > 0 and lines[i].kind == :step {
        result[i - 1].end() + design.font(:step).space()
      } else {
        lines[i].indent * design.em() / 2
      }
  }

  // Its rows are placed from there and from its hanging indent, and each is as full as it can be.
  claim every line in result {
    is_wrapped(line.segments, line.start, line.hang, design.measure())
  }

  // That hanging indent keeps clear of the indents in this poem.
  claim every line in result { hangs_in_place(line.hang, line.start, lines, design) }
  claim every line in result { is_distinct(line.hang, lines, design) }

  // No word is set in a margin.
  claim every line in result { is_between_margins(line, design.measure()) }

  // A line counts as forced just when its words don't fit where it should begin.
  claim every line in result { line.gave_way() == is_too_long(line, design.measure()) }

  // Its reach is where it would end if neither it nor the lines that it steps from had to give way.
  claim every i in 0..lines.size { result[i].reach == reach_of(lines, i, design) }

  // So a page with room for a line's reach is its cure.
  claim every line in result { is_cured(line, design.measure()) }

  // On a page with less room it's forced, unless it's a step from a line that has too little also.
  claim every i, line in result {
    follows_a_long_line = i > 0 and line.kind == :step and result[i - 1].reach > design.measure()
    line.reach <= design.measure() or line.gave_way() or follows_a_long_line
  }

  numbers = line_numbers(lines, design.counts_steps)
  indents = poets_indents(lines, design)
  var set = List<SetLine>()
  for at, line in lines {
    invariant set.size == at and every i in 0..at { set[i].number == numbers[i] }

    from = origin(line, set, design)
    hang = hanging_indent(from.start, indents, design, proof_only(lines))
    set.push(set_line(line, numbers[at], from, hang, design))
  }

  set
}

spec fn is_same_line(set: SetLine, line: Line) -> Bool {
  set.source == line.source
    and set.page_marks == line.page_marks
    and set.kind == line.kind
    and set.words() == line.words
}

// Each word, and the spaces before it, have their widths in this font.
spec fn is_measured(line: SetLine, font: Font) -> Bool {
  every sized in line.segments.flat_map(segment => segment.words) {
    sized.gap == sized.word.spaces * font.exact_space()
      and sized.width == width_of(sized.word, font)
  }
}

spec fn width_of(word: Word, font: Font) -> Int { word.runs.sum(run => font.exact_width(run)) }

// From the start of the first word to the end of the last, on one row.
spec fn length_of(words: [Word], font: Font) -> Int {
  opaque
  first = words.first() else return 0
  words.sum(word => word.spaces * font.exact_space() + width_of(word, font))
    - first.spaces * font.exact_space()
}

pub spec fn reach_of(lines: [Line], at: Int, design: Design) -> Int {
  require 0 <= at < lines.size

  line = lines[at]
  from = if at > 0 and line.kind == :step {
    reach_of(lines, at - 1, design) + design.font(:step).exact_space()
  } else {
    line.indent * design.em() / 2
  }

  from + length_of(line.words, design.font(line.kind))
}

spec fn is_between_margins(line: SetLine, measure: Length) -> Bool {
  every segment in line.segments { segment.x >= 0 and segment.x + segment.width <= measure }
}

spec fn is_too_long(line: SetLine, measure: Length) -> Bool {
  words = line.segments.flat_map(segment => segment.words)
  first = words.first() else return false
  line.start + words.sum(word => word.gap + word.width) - first.gap > measure
}

spec fn is_cured(line: SetLine, measure: Length) -> Bool {
  line.reach > measure or (not is_too_long(line, measure) and line.end() == line.reach)
}

// Where a line should begin on this page, and where it would if nothing above it had wrapped.
data Origin { start: Length, unwrapped: Length }

fn origin(line: Line, above: [SetLine], design: Design) -> Origin {
  if line.kind == :step and above.last() is some(last) {
    space = design.font(:step).space()
    return Origin { start: last.end() + space, unwrapped: last.reach + space }
  }

  Origin { start: indent_of(line, design), unwrapped: indent_of(line, design) }
}

fn set_line(line: Line, number: Int, from: Origin, hang: Length, design: Design) -> SetLine {
  claim is_same_line(result, line) and result.number == number and result.start == from.start
  claim is_wrapped(result.segments, from.start, hang, design.measure()) and result.hang == hang
  claim is_between_margins(result, design.measure())
  claim result.gave_way() == is_too_long(result, design.measure())
  claim is_measured(result, design.font(line.kind))
  claim result.reach == from.unwrapped + length_of(line.words, design.font(line.kind))
  claim if from.start == from.unwrapped {
    is_cured(result, design.measure()) and result.gave_way() == (result.reach > design.measure())
  }

  font = design.font(line.kind)
  sized = line.words.map(word => size_word(word, font))
  SetLine {
    source: line.source,
    page_marks: line.page_marks,
    kind: line.kind,
    number,
    start: from.start,
    hang,
    reach: from.unwrapped + span(sized),
    segments: wrap(sized, from.start, hang, design.measure()),
  }
}

pub fn size_word(word: Word, font: Font) -> SizedWord {
  claim result.word == word and result.gap == word.spaces * font.exact_space()
  claim result.width == width_of(word, font)

  SizedWord { word, gap: word.spaces * font.space(), width: word.runs.sum(run => font.width(run)) }
}

// A line's reach is the same on a page of any width.
pub proof fn reach_ignores_the_page(lines: [Line], at: Int, design: Design, width: PageSide) {
  require 0 <= at < lines.size
  claim reach_of(lines, at, Design { ..design, width }) == reach_of(lines, at, design)

  if at > 0 { reach_ignores_the_page(lines, at - 1, design, width) }
}
