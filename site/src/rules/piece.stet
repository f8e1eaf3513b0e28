// A stanza's share of a page.
import ./stanzas { Row }

// A page of the poem and a row of that page, both from 0.
pub data Spot { page: Size, row: Size }

// What a stanza has on one page. A date that stays under its verse is a piece of its own, and no
// other piece `is_date`.
pub data Piece {
  at: Spot,
  rows: List<Row>,
  is_continued: Bool = false,
  continues: Bool = false,
  is_date: Bool = false,
}

// The row just under it.
pub fn Piece.end(self) -> Spot {
  claim result.page == @at.page and result.row == @end_row()

  Spot { page: @at.page, row: @at.row + @rows.size }
}

// The same row, for claims.
pub spec fn Piece.end_row(self) -> Int { @at.row + @rows.size }
