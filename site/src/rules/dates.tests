// Compares where dates go with a slow reading of a poem's rows.
import ./typed_rows { Stretch, Typed, page_depth, positions, printed_above, rows_in, set, spots }
import ./typewriter { Few }

// How many printed rows from here on are a date: `~` lines that are directly under verse, and that
// no more of its stanza follows.
fn date_height(rows: [Typed], at: Int) -> Int {
  if at == 0 or not rows[at - 1].is_verse { return 0 }
  if rows[at..].first_where(row => not row.is_tilde and row != :mark)?.is_verse == true { return 0 }
  size = rows[at..].find_where(row => not row.is_tilde) else rows.size - at
  rows[at..at + size].sum(row => row.height)
}

test "a date stays under its stanza if there's room, whatever follows it" (
  above: List<Stretch>,
  more: Few,
  below: List<Stretch>,
) {
  rows = rows_in(above + [Stretch { row: :line, more }, Stretch { row: :tilde, more }] + below)
  placed = spots(set("A", rows))
  for at in positions(rows) {
    (size, next) = (date_height(rows, at), printed_above("A", rows, at))
    (page, row) = placed[next - 1]
    if row + size >= page_depth { continue }
    expect placed[next..next + size] == List.filled_by(size, it => (page, row + 1 + it))
  }
}
