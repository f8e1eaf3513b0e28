// The page's state: the saved collection, the book that's set from it, and the editor's place.
import storage
import ./rules/book { set_book }
import ./sample { sample_collection }

live saved = storage.slot("collection", sample_collection, area: :unsent)

pub live collection = @saved.value
pub live book = set_book(@collection)

var turned_to = 2

pub live spread = @turned_to.clamp(0, @book.last_spread())

pub fn turn_to(wanted: Int) { @turned_to = wanted }
