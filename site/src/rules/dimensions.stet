// The numbers in a design, so that one kind of field can edit them all.
import ./design { BottomMargin, Design, LineSpacing, PageSide, SideMargin, TopMargin, TypeSize }
import ./length { Tenths, whole }

pub table Dimension | label: Str      | least: Int | most: Int | is_whole: Bool {
  width             | "Width"         | 90         | 400       | false
  height            | "Height"        | 90         | 400       | false
  inner             | "Inner"         | 10         | 35        | true
  outer             | "Outer"         | 10         | 35        | true
  top               | "Top"           | 12         | 35        | true
  bottom            | "Bottom"        | 18         | 35        | true
  size              | "Size, in pt"   | 7          | 18        | false
  spacing           | "Spacing, in %" | 120        | 200       | true
}

pub fn Dimension.amount_in(self, design: Design) -> Tenths {
  match self {
    :width => design.width
    :height => design.height
    :inner => whole(design.inner)
    :outer => whole(design.outer)
    :top => whole(design.top)
    :bottom => whole(design.bottom)
    :size => design.size
    :spacing => whole(design.spacing)
  }
}

// Returns none if the design can't have that amount.
pub fn Dimension.changed(self, design: Design, amount: Tenths) -> Design? {
  count = amount.to_int(:down)
  if @is_whole and whole(count) != amount { return none }
  match self {
    :width => Design { ..design, width: try PageSide.of(amount) }
    :height => Design { ..design, height: try PageSide.of(amount) }
    :inner => Design { ..design, inner: try SideMargin.of(count) }
    :outer => Design { ..design, outer: try SideMargin.of(count) }
    :top => Design { ..design, top: try TopMargin.of(count) }
    :bottom => Design { ..design, bottom: try BottomMargin.of(count) }
    :size => Design { ..design, size: try TypeSize.of(amount) }
    :spacing => Design { ..design, spacing: try LineSpacing.of(count) }
  }
}

test "the stated limits are the real ones, and a change reads back" {
  dimension = Dimension.all[each(0..Dimension.all.size)]
  for count in 0..=401 {
    read_back = dimension.changed(Design {}, whole(count)).map(it => dimension.amount_in(it))
    expect read_back == if dimension.least <= count <= dimension.most { whole(count) } else { none }
  }
}
