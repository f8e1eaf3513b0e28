// A stanza's share of a page.
import ./stanzas { Row }

// A page of the poem and a row of that page, both from 0.
pub data Spot { page: Size, row: Size }

// What a stanza has on one page.
pub data Piece { at: Spot, rows: List<Row>, is_continued: Bool, continues: Bool }
