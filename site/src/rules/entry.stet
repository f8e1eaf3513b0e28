// Sets one entry of a collection, whatever its form.
import ./collection { Entry }
import ./design { Design }
import ./paging { Piece }
import ./poem { SetPoem, set_poem }
import ./setting { SetLine }
import ./words { Word, plain_text }

pub type Body = poem(SetPoem)

pub data SetEntry { key id: Int, name_words: List<Word>, body: Body }

pub fn set_entries(entries: [Entry], design: Design) -> List<SetEntry> {
  claim result.size == entries.size
  claim every i, set in result { is_set_from(set, entries[i], design) }

  entries.map(entry => SetEntry {
    id: entry.id,
    name_words: entry.name_words(),
    body: :poem(set_poem(entry, design)),
  })
}

pub spec fn is_set_from(set: SetEntry, entry: Entry, design: Design) -> Bool {
  set.id == entry.id and match set.body {
    :poem(poem) => set_poem(entry, design) returns _ and poem == set_poem(entry, design)
  }
}

pub fn SetEntry.name(self) -> Text { plain_text(@name_words) }

pub fn SetEntry.lines(self) -> [SetLine] {
  match @body {
    :poem(poem) => poem.lines
  }
}

pub fn SetEntry.pieces(self) -> [Piece] {
  match @body {
    :poem(poem) => poem.pieces
  }
}

pub fn SetEntry.page_count(self) -> Size {
  claim result == @extent()

  match @body {
    :poem(poem) => poem.page_count()
  }
}

// The same count, for claims.
pub spec fn SetEntry.extent(self) -> Int {
  claim result >= 1

  match @body {
    :poem(poem) => poem.extent()
  }
}
