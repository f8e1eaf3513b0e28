// Keeps the desk's place, and so the preview, with the caret in an entry's text.
import ./desk
import ./enter_and_paste { around_selection }
import ./rules/collection { Entry }
import ./rules/place { Place }

pub fn follow(entry: Entry) {
  (place, word) = caret_in(entry) else return
  desk.move_to(place, words_before: word)
}

// A click in the preview puts the caret at a paragraph's end, and mustn't turn the pages to it.
pub fn hear_selection(entry: Entry) {
  if entry.form != :prose or caret_in(entry) != desk.place.map(place => (place, desk.word)) {
    follow(entry)
  }
}

// Puts the caret at the end of what differs between the two texts, and brings that into sight.
pub fn show_change(entry: Entry, earlier: Str, now: Str) {
  before = through_change(earlier, now)
  Window.place_caret("text-field", before)

  // A poem's blank rows have nothing to scroll to.
  Window.scroll_into_view("row-{before.trim_end().count("\n") + 1}")
  (place, word) = place_after(before, entry)
  desk.move_to(place, words_before: word)
}

// The start of `now`, up to the end of what differs from `earlier`.
fn through_change(earlier: Str, now: Str) -> Text {
  same = earlier.common_prefix(now).size
  now.first_bytes(max(same, now.size - earlier[same..].common_suffix(now).size))
}

// Gives none unless the text has the focus.
fn caret_in(entry: Entry) -> (Place, Int)? { place_after((try around_selection()).before, entry) }

fn place_after(before: Str, entry: Entry) -> (Place, Int) {
  (Place { entry: entry.id, source: before.count("\n") + 1 }, entry.words_before(before))
}
