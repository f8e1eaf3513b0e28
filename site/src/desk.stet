// The page's state: the saved collection, the book that's set from it, and the editor's place.
import storage
import extra/sortable
import ./rules/book { set_book }
import ./rules/collection { Collection, Form, read_collection }
import ./rules/design { Design }
import ./rules/place { Place, title_source }
import ./rules/spreads { spread_of }
import ./sample { sample_collection }
import ./undo
import ./workspace

pub const key = "collection"

// This counts the changes that weren't typed in the editor, which then has to start afresh.
pub var revision = 0

fn start_afresh() {
  @revision += 1
  undo.forget_all()
}

live saved = storage.slot(
  key,
  sample_collection,
  from_text: read_collection,
  area: :unsent,
  shows_notice: false,
  on.outside_change: start_afresh(),
)

pub live collection = @saved.value
pub live is_unreadable = @saved.is_unreadable
pub live is_unsaved = @saved.has_failed
pub live book = set_book(@collection)

// The line that the editor is at, once they've chosen one.
pub var place: Place? = none

// In prose, how many words of that paragraph are before the caret.
pub var word = 0

// Which entry is open. It's the first if the chosen one has gone.
pub live position = @collection.entries.find_where(entry => entry.id == @place?.entry) else 0

// The preview follows the editor's place, until they turn the pages themselves.
var turned_to: Int? = none

live followed = if @book.entries.is_empty() {
  0
} else {
  spread_of(@book.folio_of(@position, @place?.source else title_source, word: @word))
}

pub live spread = (@turned_to else @followed).clamp(0, @book.last_spread())

pub fn turn_to(wanted: Int) { @turned_to = wanted }

pub fn move_to(wanted: Place, words_before: Int = 0) {
  (@place, @word) = (wanted, words_before)
  @turned_to = none
}

pub fn retitle_entry(id: Int, title: Str) {
  @saved.change(it => if it.position(id) is some(at) { it.entries[at].title = title })
}

// A tab that was asleep may not have heard of another's change.
pub fn catch_up() { @saved.read_again() }

pub fn text_of(id: Int) -> Text? { @collection.entries.first_where(it => it.id == id)?.text }

// Gives the text that the entry had.
pub fn swap_text(id: Int, text: Str) -> Text? {
  @saved.change(it => {
    at = it.position(id) else return none
    replace(edit it.entries[at].text, text)
  })
}

// Adds an entry and opens it.
pub fn insert_entry(at: Size, form: Form, title: Str, text: Str) {
  id = @saved.change(it => it.insert(at, form, title, text))
  move_to(Place { entry: id, source: title_source })
}

// Removes an entry and opens its neighbor.
pub fn remove_entry(id: Int) {
  at = @collection.position(id) else return
  @saved.change(it => it.remove(id))

  // A new entry may be given the same id.
  undo.forget(id)
  neighbor = @collection.entries.get(min(at, @collection.entries.size - 1)) else return
  move_to(Place { entry: neighbor.id, source: title_source })
}

pub fn reorder(move: sortable.Move<Int>) {
  @saved.change(it => {
    var entries = it.entries
    move.apply(edit entries, entry => entry.id)
    it.entries = entries
  })

  move_to(Place { entry: move.id, source: title_source })
}

// Shows a line in the preview, and puts the caret at its end.
pub fn edit_line(wanted: Place) {
  entry = @collection.entries.first_where(it => it.id == wanted.entry) else return
  workspace.show(:poems)
  if wanted.source == title_source {
    Window.focus("title-field")
  } else {
    Window.focus("text-field")
    Window.place_caret("text-field", entry.text_through(wanted.source))
    Window.scroll_into_view("row-{wanted.source}")
  }

  move_to(wanted, words_before: entry.words_before(entry.text_through(wanted.source)))
}

// Does that for a line that's in sight, whose pages stay open though its paragraph runs on.
pub fn pick_line(wanted: Place) {
  shown = @spread
  edit_line(wanted)
  if @collection.entries.get(@position)?.form == :prose { turn_to(shown) }
}

pub fn set_design(design: Design) { @saved.change(it => it.design = design) }
pub fn set_title(title: Str) { @saved.change(it => it.title = title) }
pub fn set_author(author: Str) { @saved.change(it => it.author = author) }
pub fn set_notice(notice: Str) { @saved.change(it => it.notice = notice) }
pub fn set_dedication(dedication: Str) { @saved.change(it => it.dedication = dedication) }

// Keeps the open book in place of a text that can't be read. That goes first, since there may be no
// room for both.
pub fn keep_afresh() {
  open = copy @collection
  _ = Storage.set(:unsent, key, none)
  @saved.set(open)
}

pub fn replace_collection(replacement: Collection) {
  @saved.set(replacement)
  start_afresh()
  (@place, @word, @turned_to) = (none, 0, none)
  workspace.show(:poems)
}
