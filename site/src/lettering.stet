// Draws measured text in SVG, where the unit is a printer's point.
import ./rules/design { Design }
import ./rules/length { Length, to_points }
import ./rules/typeface { Font }
import ./rules/words { joined }
import ./rules/wrapping { Segment }

pub fn points(length: Length) -> Text { to_points(length).to_fixed(2) }

// A whole page. The origin is on its left margin, which is where lines are measured from.
pub fn view_box(design: Design, folio: Int) -> Text {
  [0 - design.left(folio), 0, design.page_width(), design.page_height()].map(points).join(" ")
}

// A row is given its measured width, so the page is true even on a device that lacks the face. It's
// one text, since the browser can only put Hebrew or Arabic words in order within one.
pub view Words(segment: Segment, font: Font, baseline: Length) {
  <g class="words" font-size={points(font.em)}>
    <text
      x={points(segment.x)}
      y={points(baseline)}
      textLength={points(segment.width)}
      lengthAdjust="spacingAndGlyphs"
    >
      for at, run in joined(segment.words.map(sized => sized.word)) key at {
        <tspan class.italic={font.slants(run)}>{run.text}</tspan>
      }
    </text>
  </g>
}

// It's drawn and not typed, so that it can't be taken for one of the poet's characters.
pub view WrapArrow(x: Length, baseline: Length, em: Length) {
  <path
    class="wrap-arrow"
    transform="translate({points(x)} {points(baseline)}) scale({points(em)})"
    d="M-1 -.62 v.2 q0 .2 .2 .2 h.48 m-.18 -.17 l.18 .17 l-.18 .17"
  />
}
