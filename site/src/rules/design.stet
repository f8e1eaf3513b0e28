// The size of a book's pages and type. The limits here leave room for verse however they're mixed.
import json { Json }
import ./length { Length, Tenths, from_millimeters, from_points, millimeter, whole_millimeters }
import ./spreads { is_left }
import ./typeface { Font, Typeface }
import ./verse { Kind, is_counted }

pub type PageSide = Tenths where 90 <= it <= 400
pub type SideMargin = Int where 10 <= it <= 35
pub type TopMargin = Int where 12 <= it <= 35
pub type BottomMargin = Int where 18 <= it <= 35
pub type TypeSize = Tenths where 7 <= it <= 18
pub type LineSpacing = Int where 120 <= it <= 200

// A printer folds a sheet into this many pages.
pub type Multiple = Int where it is 1 | 2 | 4 | 8 | 16
pub const multiples: List<Multiple> = [1, 2, 4, 8, 16]

pub table Numbering | label: Str    | interval: Int? {
  off               | "None"        | none
  each_line         | "Every line"  | 1
  fifth             | "Every fifth" | 5
  tenth             | "Every tenth" | 10
}

pub Numbering is Json

pub data Design {
  width: PageSide = 129,
  height: PageSide = 198,
  inner: SideMargin = 17,
  outer: SideMargin = 17,
  top: TopMargin = 19,
  bottom: BottomMargin = 24,
  face: Typeface = :times,
  size: TypeSize = 11,
  spacing: LineSpacing = 130,
  numbering: Numbering = :fifth,
  counts_steps: Bool = false,
  has_wrap_arrows: Bool = true,
  multiple: Multiple = 1,
}

pub Design is Json

pub table Trim | label: Str  | width: PageSide | height: PageSide {
  a_format     | "A format"  | 110             | 178
  b_format     | "B format"  | 129             | 198
  demy         | "Demy"      | 138             | 216
  digest       | "US digest" | 139.7           | 215.9
  a5           | "A5"        | 148             | 210
  trade        | "US trade"  | 152.4           | 228.6
  royal        | "Royal"     | 156             | 234
  square       | "Square"    | 190             | 190
}

pub fn Design.trim(self) -> Trim? {
  Trim.all.first_where(trim => trim.width == @width and trim.height == @height)
}

pub fn Design.page_width(self) -> Length { from_millimeters(@width) }
pub fn Design.page_height(self) -> Length { from_millimeters(@height) }

pub fn Design.em(self) -> Length {
  // The size is in tenths of a point, and 720 of those make an inch.
  claim result * 720 <= @size.units * 25_400 < (result + 1) * 720

  from_points(@size)
}

// The distance from one row to the next.
pub fn Design.leading(self) -> Length {
  claim result * 100 <= @em() * @spacing < (result + 1) * 100

  @em() * @spacing / 100
}

// The width between the margins.
pub fn Design.measure(self) -> Length {
  claim result > 0 and result == @width.units * 100 - (@inner + @outer) * 1000

  @page_width() - @side_margins()
}

fn Design.side_margins(self) -> Length { (@inner + @outer) * millimeter }

// The height between the margins.
pub fn Design.text_height(self) -> Length { @page_height() - (@top + @bottom) * millimeter }

// How many rows a page holds.
pub fn Design.depth(self) -> Int {
  claim result >= 1

  // That many end above the bottom margin, and one more wouldn't.
  spec room = @height.units * 100 - (@top + @bottom) * 1000
  claim result * @leading() <= room < (result + 1) * @leading()

  @text_height() / @leading()
}

// The narrowest page, in whole millimeters, that has room for `reach` between these margins.
pub fn Design.width_for(self, reach: Length) -> Int {
  claim (result - @inner - @outer) * millimeter >= reach
  claim (result - 1 - @inner - @outer) * millimeter < reach

  whole_millimeters(reach + @side_margins())
}

pub fn Design.font(self, kind: Kind) -> Font {
  claim result.face == @face
  claim if kind.is_verse { result.em == @em() and not result.is_italic }

  Font {
    face: @face,
    em: @em() * size_percent(kind) / 100,
    is_italic: kind is :epigraph | :direction,
  }
}

table size_percent(kind: Kind) -> Int {
  :title                      => 125
  :epigraph or :direction     => 90
  :section or :verse or :step => 100
}

// Where the left margin is, from the page's left edge.
pub fn Design.left(self, folio: Int) -> Length {
  (if is_left(folio) { @outer } else { @inner }) * millimeter
}

// Where a row begins, from the page's top edge.
pub fn Design.row_top(self, row: Int) -> Length { @top * millimeter + row * @leading() }

// This puts the small letters in the middle of their row.
pub fn Design.baseline(self, row: Int) -> Length { @row_top(row) + @leading() / 2 + @em() / 4 }

pub fn Design.shows_number(self, kind: Kind, number: Int) -> Bool {
  claim result
    == (is_counted(kind, @counts_steps) and match @numbering {
      :off => false
      :each_line => true
      :fifth => number % 5 == 0
      :tenth => number % 10 == 0
    })

  interval = @numbering.interval else return false
  is_counted(kind, @counts_steps) and number % interval == 0
}
