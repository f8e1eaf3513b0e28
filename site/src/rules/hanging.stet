// Chooses where a line's wraps hang, so that a reader can't take one for an indent of the poet's.
import ./design { Design }
import ./length { Length }
import ./verse { Line }

const hang_in_ems = 2

// A wrap hangs at the first clear place that's two ems or more in from the start of its line. If
// there's none within two thirds of the measure, it's the first from the margin, up to that limit.
pub spec fn hangs_in_place(hang: Length, start: Length, poem: [Line], design: Design) -> Bool {
  opaque
  (least, deepest) = (2 * design.em(), design.measure() * 2 / 3)
  from = if is_crowded(start + least, deepest + 1, poem, design) { least } else { start + least }
  from <= hang <= deepest
    and is_crowded(from, hang, poem, design)
    and (is_clear(hang, poem, design) or hang == deepest)
}

// A wrap can't be taken for an indented line, unless the indents leave it nowhere else to hang.
pub spec fn is_distinct(hang: Length, poem: [Line], design: Design) -> Bool {
  opaque
  is_clear(hang, poem, design)
    or is_crowded(2 * design.em(), design.measure() * 2 / 3 + 1, poem, design)
}

// No line is indented to within an em of `x`. A step has no indent, since it follows on.
spec fn is_clear(x: Length, poem: [Line], design: Design) -> Bool {
  every line in poem {
    if line.kind != :step { (x - line.indent * design.em() / 2).abs() >= design.em() }
  }
}

spec fn is_crowded(from: Length, to: Length, poem: [Line], design: Design) -> Bool {
  every x in from..to { not is_clear(x, poem, design) }
}

spec fn are_indents_of(indents: [Length], poem: [Line], design: Design) -> Bool {
  has_each = every line in poem {
    if line.kind != :step { indents.has(line.indent * design.em() / 2) }
  }

  has_each and every indent in indents {
    any line in poem {
      line.kind != :step and indent == line.indent * design.em() / 2
    }
  }
}

pub fn indent_of(line: Line, design: Design) -> Length { line.indent * design.em() / 2 }

pub fn poets_indents(poem: [Line], design: Design) -> List<Length> {
  claim are_indents_of(result, poem, design)

  var indents = List<Length>()
  for line in poem {
    indent = indent_of(line, design)
    if line.kind != :step and not indents.has(indent) { indents.push(indent) }
  }

  indents
}

pub fn hanging_indent(
  start: Length,
  indents: [Length],
  design: Design,
  poem: ProofOnly<[Line]>,
) -> Length {
  require start >= 0
  proved require are_indents_of(indents, poem, design)
  claim result >= 0
  claim hangs_in_place(result, start, poem, design) and is_distinct(result, poem, design)

  (em, deepest) = (design.em(), design.measure() * 2 / 3)
  from_start = clear_of(indents, start + hang_in_ems * em, em)
  if from_start <= deepest { return from_start }
  min(clear_of(indents, hang_in_ems * em, em), deepest)
}

// The first place from `least` on that's an em or more from each of the indents.
fn clear_of(indents: [Length], least: Length, em: Length) -> Length {
  claim result >= least
  claim every indent in indents { (result - indent).abs() >= em }
  claim every place in least..result {
    any indent in indents { (place - indent).abs() < em }
  }

  var x = least
  loop {
    near = indents.first_where(indent => (x - indent).abs() < em) else return x
    x = near + em
  }
}
