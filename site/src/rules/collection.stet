// All that an editor types and chooses. This is what's saved, and the book is worked out from it.
import json { Json }
import ./design { Design }
import ./verse { has_plain_breaks, read_lines, with_plain_breaks }
import ./words { Run, Word, plain_text, read_words }

pub data Poem { key id: Int, title: Text = "", text: Text = "" }
pub Poem is Json

pub data Collection {
  title: Text = "",
  author: Text = "",
  notice: Text = "",
  dedication: Text = "",
  design: Design = Design {},
  poems: List<Poem>,
}
  where every i in 0..poems.size {
    every j in 0..i { poems[i].id != poems[j].id }
  }

pub Collection is Json

// Reads a book from a file, or from what the browser kept.
pub fn read_collection(saved: Str) -> Collection? {
  claim if result is some(collection) {
    has_plain_breaks(collection.notice)
      and has_plain_breaks(collection.dedication)
      and every poem in collection.poems { has_plain_breaks(poem.text) }
  }

  collection = try json.try_decode<Collection>(saved)
  poems = collection.poems.map(poem => Poem { ..poem, text: with_plain_breaks(poem.text) })
  notice = with_plain_breaks(collection.notice)
  dedication = with_plain_breaks(collection.dedication)
  Collection { ..collection, notice, dedication, poems }
}

// A poem's id, and a row of its text, counted as `Line.source` is.
pub data Place { poem: Int, source: Int }

// A poem without a title goes by its first line.
pub fn Poem.name_words(self) -> List<Word> {
  if not @title.is_blank() { return read_words(@title) }
  lines = read_lines("", @text)
  first = lines.first_where(line => line.kind.is_verse) else return read_words("Untitled")
  var words = copy first.words
  words[0].runs.insert(0, Run { text: "‘" })
  words[words.size - 1].runs.push(Run { text: "’" })
  words
}

pub fn Poem.name(self) -> Text { plain_text(@name_words()) }

pub fn Collection.position(self, id: Int) -> Int? { @poems.find_where(poem => poem.id == id) }

// Returns the new poem's id. A position past the end means the end.
// allow(slow-guard): A book has a few hundred poems at most.
pub fn Collection.insert(edit self, position: Size, title: Str, text: Str) -> Int {
  id = (@poems.map(poem => poem.id).max() else 0) + 1
  @poems.insert(min(position, @poems.size), Poem { id, title, text })
  id
}

pub fn Collection.remove(edit self, id: Int) { @poems.retain(poem => poem.id != id) }

// All the text up to the end of one row, which is how a caret is placed there.
pub fn Poem.text_through(self, source: Size) -> Text {
  @text.lines().first_items(source).map(row => "{row}").join("\n")
}
