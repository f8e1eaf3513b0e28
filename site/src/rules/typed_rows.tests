// Generated poems whose rows have known heights on the typewriter's page, for the slow models.
import ./collection { Entry }
import ./poem { SetPoem, set_poem }
import ./typewriter { Few, long_line, typewriter }

pub const page_depth = 10

pub table Typed | row: Str        | height: Int | is_verse: Bool | is_tilde: Bool {
  line          | "a"             | 1           | true           | false
  wrapping      | long_line       | 2           | true           | false
  step          | "> a"           | 1           | true           | false
  tilde         | "~ a"           | 1           | false          | true
  long_tilde    | "~ {long_line}" | 2           | false          | true
  heading       | "# a"           | 1           | false          | false
  blank         | ""              | 0           | false          | false
  mark          | "[new page]"    | 0           | false          | false
}

// Verse comes in longer runs, so that some stanzas are deeper than a page.
pub data Stretch { row: Typed, more: Few }

pub fn rows_in(stretches: [Stretch]) -> List<Typed> {
  stretches.flat_map(it => List.filled(1 + it.more * (if it.row.is_verse { 3 } else { 1 }), it.row))
}

pub fn text_of(rows: [Typed]) -> Text { rows.map(it => it.row).join("\n") }

pub fn positions(rows: [Typed]) -> List<Int> { List.filled_by(rows.size, at => at) }

// How many rows are printed above this one.
pub fn printed_above(title: Str, rows: [Typed], at: Int) -> Int {
  title.size + rows[..at].sum(row => row.height)
}

pub fn set(title: Str, rows: [Typed]) -> SetPoem {
  set_poem(Entry { id: 1, title, text: text_of(rows) }, typewriter())
}

// The page and the row of it that each printed row is on, counting pages from `first`.
pub fn spots(poem: SetPoem, first: Int = 0) -> List<(Int, Int)> {
  poem.pieces.flat_map(piece => {
    List.filled_by(piece.rows.size, at => (first + piece.at.page, Int(piece.at.row) + at))
  })
}
