// Decides whether a poem's wraps have arrows.
import ./design { Design }
import ./setting { SetLine }

pub fn keeps_arrows(lines: [SetLine], design: Design) -> Bool {
  claim result or are_wraps_distinct(lines, design)

  design.has_wrap_arrows
}

// With no arrow to go by, a reader tells a wrap by where it begins. So each is at its hanging
// indent, and an em or more from every row that the poet began, and those are where they should be.
pub spec fn are_wraps_distinct(lines: [SetLine], design: Design) -> Bool {
  body = lines.filter(line => line.kind != :title)
  every line in body {
    line.segments[0].x >= line.start and every wrap in line.segments[1..] {
      wrap.x >= line.hang
        and every other in body { (wrap.x - other.segments[0].x).abs() >= design.em() }
    }
  }
}
