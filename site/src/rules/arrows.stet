// Decides whether a poem's wraps have arrows.
import ./design { Design }
import ./length { Length }
import ./setting { SetLine }

pub fn keeps_arrows(lines: [SetLine], design: Design) -> Bool {
  claim result == (design.has_wrap_arrows or not are_wraps_distinct(lines, design))

  if design.has_wrap_arrows { return true }
  if lines.any(line => line.kind != :title and has_moved_row(line)) { return true }
  (hangs, em) = (hangs_of(lines), design.em())
  lines.any(line => line.kind != :title and hangs.any(x => (x - line.segments[0].x).abs() < em))
}

fn has_moved_row(line: SetLine) -> Bool {
  line.is_moved() or line.segments[1..].any(wrap => wrap.x < line.hang)
}

// However long a poem is, its wraps hang in only a few places.
fn hangs_of(lines: [SetLine]) -> List<Length> {
  claim every line in lines {
    if has_wraps(line) { result.has(line.hang) }
  }

  claim every x in result {
    any line in lines { has_wraps(line) and line.hang == x }
  }

  var hangs = List<Length>()
  for line in lines {
    if has_wraps(line) and not hangs.has(line.hang) { hangs.push(line.hang) }
  }

  hangs
}

fn has_wraps(line: SetLine) -> Bool { line.kind != :title and line.segments.size > 1 }

// With no arrow to go by, a reader tells a wrap by where it begins. So no row has moved left, and
// each wrap is an em or more from every row that the poet began. Titles don't count.
pub spec fn are_wraps_distinct(lines: [SetLine], design: Design) -> Bool {
  every line in lines {
    if line.kind != :title {
      line.segments[0].x >= line.start and every wrap in line.segments[1..] {
        wrap.x >= line.hang and is_clear(line.hang, lines, design)
      }
    }
  }
}

spec fn is_clear(x: Length, lines: [SetLine], design: Design) -> Bool {
  every line in lines {
    if line.kind != :title { (x - line.segments[0].x).abs() >= design.em() }
  }
}
