// What the claims on placing stanzas mean.
part of paging

spec fn Placed.last_page(self) -> Int { @pieces[@pieces.size - 1].at.page }

spec fn Placed.end_row(self) -> Int {
  last = @pieces[@pieces.size - 1]
  last.at.row + last.rows.size
}

// A stanza begins after its whole gap, or at the top of the next page.
spec fn follows(start: Spot, above: Placed, gap: Int) -> Bool {
  if start.page == above.last_page() { return start.row == above.end_row() + gap }
  start.page == above.last_page() + 1 and start.row == 0
}

spec fn is_on_same_page(above: Placed, below: Placed) -> Bool {
  below.pieces[0].at.page == above.last_page()
}

// A date is the `~` lines that are directly under verse, with no blank row or page mark between.
spec fn date_size(above: Stanza, below: Stanza) -> Int {
  if above.is_heading() or below.gap > 0 or below.opens_page { return 0 }
  below.rows.find_where(row => row.kind != :epigraph) else below.rows.size
}

spec fn is_kept_date(stanzas: [Stanza], placed: [Placed], i: Int, depth: Int) -> Bool {
  1 <= i < stanzas.size
    and i <= placed.size
    and date_size(stanzas[i - 1], stanzas[i]) == stanzas[i].rows.size
    and placed[i - 1].end_row() + stanzas[i].rows.size <= depth
}

spec fn may_stay(stanzas: [Stanza], placed: [Placed], i: Int, depth: Int) -> Bool {
  require 1 <= i < stanzas.size and i <= placed.size

  has_room = placed[i - 1].end_row() + stanzas[i].gap + room_needed(stanzas[i..], depth) <= depth
  (has_room and not stanzas[i].opens_page) or is_kept_date(stanzas, placed, i, depth)
}

spec fn is_rightly_parted(stanzas: [Stanza], placed: [Placed], i: Int, depth: Int) -> Bool {
  require 1 <= i < stanzas.size

  is_after_date = i <= placed.size and is_kept_date(stanzas, placed, i - 1, depth)
  is_parted(stanzas[i - 1], stanzas[i])
    or (is_after_date and is_date_end(stanzas[i - 1], stanzas[i]))
}

// A `~` line has a heading directly under it.
spec fn is_date_end(above: Stanza, below: Stanza) -> Bool {
  (last, first) = (above.rows[above.rows.size - 1], below.rows[0])
  last.kind == :epigraph
    and first.kind != :epigraph
    and is_unbroken([last, first])
    and below.gap == 0
    and not below.opens_page
}

// The rows that the first of these stanzas needs at the foot of a page. A heading needs room for
// what's under it too, unless no page could hold that much, or a page mark parts them.
spec fn room_needed(stanzas: [Stanza], depth: Int) -> Int {
  require stanzas.size > 0

  together = room_together(stanzas, depth)
  if together <= depth { together } else { room_alone(stanzas[0], depth) }
}

spec fn room_together(stanzas: [Stanza], depth: Int) -> Int {
  require stanzas.size > 0
  claim result >= room_alone(stanzas[0], depth)

  alone = room_alone(stanzas[0], depth)
  if stanzas.size == 1 or not stanzas[0].is_heading() or stanzas[1].opens_page { return alone }
  alone + stanzas[1].gap + room_together(stanzas[1..], depth)
}

// The room that's needed doesn't depend on anything under the first verse.
proof fn room_ends_at_verse(these: [Stanza], those: [Stanza], verse: Int, depth: Int) {
  require 0 <= verse < min(these.size, those.size) and not these[verse].is_heading()
  require every i in 0..=verse { these[i] == those[i] }
  claim room_together(these, depth) == room_together(those, depth)

  if verse > 0 { room_ends_at_verse(these[1..], those[1..], verse - 1, depth) }
}
