// All that an editor types and chooses. This is what's saved, and the book is worked out from it.
import json { Json }
import ./design { Design }
import ./line_breaks { has_plain_breaks, last_row, with_plain_breaks }
import ./unseen { shows_anything }
import ./verse { read_lines }
import ./words { Run, Word, read_words }

// Prose without a title goes by this many of its first words.
const words_in_a_name = 4

pub table Form | label: Str {
  poem         | "Poem"
  part         | "Part"
  prose        | "Prose"
}

pub Form is Json

// One item of the list. A part's text is its epigraph.
pub data Entry { key id: Int, form: Form = :poem, title: Text = "", text: Text = "" }
pub Entry is Json

pub data Collection {
  title: Text = "",
  author: Text = "",
  notice: Text = "",
  dedication: Text = "",
  design: Design = Design {},
  entries: List<Entry>,
}
  where every i in 0..entries.size {
    every j in 0..i { entries[i].id != entries[j].id }
  }

// Books were saved under this name when they had only poems.
pub Collection is Json { entries as "poems" }

// Reads a book from a file, or from what the browser kept.
pub fn read_collection(saved: Str) -> Collection? {
  claim if result is some(collection) {
    has_plain_breaks(collection.notice)
      and has_plain_breaks(collection.dedication)
      and every entry in collection.entries { has_plain_breaks(entry.text) }
  }

  collection = try json.try_decode<Collection>(saved)
  entries = collection.entries.map(entry => Entry { ..entry, text: with_plain_breaks(entry.text) })
  notice = with_plain_breaks(collection.notice)
  dedication = with_plain_breaks(collection.dedication)
  Collection { ..collection, notice, dedication, entries }
}

// `parts` counts the book's parts as far as this entry, and including it.
pub fn Entry.name_words(self, parts: Int) -> List<Word> {
  if shows_anything(@title) { return read_words(@title) }
  match @form {
    :poem => first_line(@text)
    :part => read_words("Part {parts}")
    :prose => first_words(@text)
  }
}

fn first_line(text: Str) -> List<Word> {
  lines = read_lines("", text)
  first = lines.first_where(line => line.kind.is_verse) else return read_words("Untitled")
  quoted(first.words)
}

fn first_words(text: Str) -> List<Word> {
  row = text.lines().first_where(it => shows_anything(it)) else return read_words("Untitled")
  words = read_words(row)
  var opening: List<Word> = words.first_items(words_in_a_name)
  if words.size > opening.size { opening[opening.size - 1].runs.push(Run { text: "…" }) }
  quoted(opening)
}

fn quoted(take words: List<Word>) -> List<Word> {
  words[0].runs.insert(0, Run { text: "‘" })
  words[words.size - 1].runs.push(Run { text: "’" })
  words
}

pub fn Collection.position(self, id: Int) -> Int? { @entries.find_where(entry => entry.id == id) }

// Returns the new entry's id. A position past the end means the end.
// allow(slow-guard): A book has a few hundred entries at most.
pub fn Collection.insert(edit self, position: Size, form: Form, title: Str, text: Str) -> Int {
  id = (@entries.map(entry => entry.id).max() else 0) + 1
  @entries.insert(min(position, @entries.size), Entry { id, form, title, text })
  id
}

pub fn Collection.remove(edit self, id: Int) { @entries.retain(entry => entry.id != id) }

// All the text up to the end of one row, which is how a caret is placed there.
pub fn Entry.text_through(self, source: Size) -> Text {
  @text.lines().first_items(source).map(row => "{row}").join("\n")
}

// Takes the text before a caret, and counts the words of its paragraph. Only prose needs that.
pub fn Entry.words_before(self, text: Str) -> Int {
  if @form == :prose { read_words(last_row(text)).size } else { 0 }
}
