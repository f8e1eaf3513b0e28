// Sets one entry of a collection, whatever its form.
import ./centered { CenteredRow, part_rows }
import ./collection { Entry, Form }
import ./design { Design }
import ./piece { Piece }
import ./poem { SetPoem, set_poem }
import ./prose { PlacedRow, SetProse, set_prose }
import ./setting { SetLine }
import ./spelling { has_print }
import ./unseen { shows_anything }
import ./words { Word, plain_text }

pub type Body = poem(SetPoem) | part(List<CenteredRow>) | prose(SetProse)

// It `is_listed` if the contents have it.
pub data SetEntry { key id: Int, name_words: List<Word>, is_listed: Bool, body: Body }
  where name_words.size > 0

pub fn set_entries(entries: [Entry], design: Design) -> List<SetEntry> {
  claim result.size == entries.size
  claim every i, set in result { is_set_from(set, entries[i], design) }

  var set = List<SetEntry>(), parts = 0
  for entry in entries {
    if entry.form == :part { parts += 1 }
    set.push(set_entry(entry, parts, design))
  }

  set
}

fn set_entry(entry: Entry, parts: Int, design: Design) -> SetEntry {
  claim is_set_from(result, entry, design)

  name_words = entry.name_words(parts)
  body: Body = match entry.form {
    :poem => :poem(set_poem(entry, design))
    :part => :part(part_rows(name_words, entry.text, design))
    :prose => :prose(set_prose(entry, design))
  }

  is_listed = entry.form != :prose or shows_anything(entry.title)
  SetEntry { id: entry.id, name_words, is_listed, body }
}

pub spec fn is_set_from(set: SetEntry, entry: Entry, design: Design) -> Bool {
  is_left_out = entry.form == :prose and not has_print(utf8_chars(entry.title))
  if set.id != entry.id or set.form() != entry.form or set.is_listed == is_left_out { return false }

  has_no_verse = set.lines().is_empty() and set.pieces().is_empty()
  match set.body {
    :poem(poem) => set_poem(entry, design) returns _
      and poem == set_poem(entry, design)
      and set.lines() == poem.lines
      and set.pieces() == poem.pieces
    :part(_) => has_no_verse
    :prose(prose) => set_prose(entry, design) returns _
      and prose == set_prose(entry, design)
      and set.prose_rows() == prose.rows
      and has_no_verse
  }
}

pub fn SetEntry.form(self) -> Form {
  match @body {
    :poem(_) => :poem
    :part(_) => :part
    :prose(_) => :prose
  }
}

pub fn SetEntry.name(self) -> Text { plain_text(@name_words) }

// Only a poem has lines, and pieces of stanzas.
pub fn SetEntry.lines(self) -> [SetLine] {
  if @body is :poem(poem) { poem.lines } else { [] }
}

pub fn SetEntry.pieces(self) -> [Piece] {
  if @body is :poem(poem) { poem.pieces } else { [] }
}

pub fn SetEntry.prose_rows(self) -> [PlacedRow] {
  if @body is :prose(prose) { prose.rows } else { [] }
}

pub fn SetEntry.page_count(self) -> Size {
  claim result == @extent()

  match @body {
    :poem(poem) => poem.page_count()
    :part(_) => 1
    :prose(prose) => prose.page_count()
  }
}

// The same count, for claims.
pub spec fn SetEntry.extent(self) -> Int {
  claim result >= 1

  match @body {
    :poem(poem) => poem.extent()
    :part(_) => 1
    :prose(prose) => prose.extent()
  }
}
