// A design whose sums can be done by hand, poems to try on it, and ways to read them back.
import ./collection { Collection, Form }
import ./design { Design, PageSide }
import ./setting { set_lines }
import ./verse { read_lines }
import ./words { Word, plain_text }
import ./wrapping { Segment }

// Each character is 2.54 mm wide, and each row is 6.35 mm deep. At its usual width, the page holds
// 30 characters across and 10 rows down.
pub fn typewriter(width: PageSide = 97) -> Design {
  Design {
    width,
    height: 100,
    inner: 10,
    outer: 10,
    top: 15,
    bottom: 20,
    face: :courier,
    size: 12,
    spacing: 150,
  }
}

// On that page, its last two words wrap.
pub const long_line = "the quick brown fox jumps over the dog"

pub type Letters = Int where 1 <= it <= 34
pub type Few = Int where 0 <= it <= 2

// One line of a generated poem, with the blank rows above it.
pub data Sketch {
  blanks: Few,
  indent: Letters?,
  is_step: Bool,
  first: Letters,
  rest: List<Letters>,
}

pub fn Sketch.words(self) -> Text {
  alphabet = "abcdefghijklmnopqrstuvwxyzABCDEFGH"
  var words: Text = alphabet.first_bytes(@first)
  for letters in @rest { words.add(" {alphabet.first_bytes(letters)}") }
  words
}

pub fn typed(sketches: [Sketch]) -> Text {
  var text = ""
  for sketch in sketches {
    text.add("\n".repeat(sketch.blanks) + " ".repeat(sketch.indent else 0))
    text.add("{if sketch.is_step { "> " } else { "" }}{sketch.words()}\n")
  }

  text
}

// Stanzas of these sizes, whose lines read "line 1", "line 2" and so on through the poem.
pub fn stanzas_sized(sizes: [Int]) -> Text {
  var text = "", count = 0
  for size in sizes {
    for number in count + 1..=count + size { text.add("line {number}\n") }
    text.add("\n")
    count += size
  }

  text
}

// The poems are called A, B, C and so on, and their ids count from 1.
pub fn collection_of(texts: [Text]) -> Collection {
  var collection = Collection { title: "Trials", design: typewriter(), entries: [] }
  for at, text in texts {
    _ = collection.insert(at, :poem, "{Char(u8(65 + at % 26))}", text)
  }

  collection
}

// Each entry is its form, its title and its text.
pub fn made_up(entries: [(Form, Str, Text)], design: Design = typewriter()) -> Collection {
  var collection = Collection { title: "Trials", design, entries: [] }
  for at, (form, title, text) in entries { _ = collection.insert(at, form, title, text) }
  collection
}

pub fn words_on(segment: Segment) -> List<Word> { segment.words.map(sized => sized.word) }

pub fn text_in(segment: Segment) -> Text { plain_text(words_on(segment)) }

// Each row of a poem, after where it begins in tenths of a millimeter. An em is 42, and a character
// is 25.4.
pub fn set_rows(text: Str) -> List<Text> {
  set_lines(read_lines("", text), typewriter()).flat_map(line => line.segments).map(segment => {
    "{(segment.x + 50) / 100} {if segment.is_wrap { "↪" } else { "" }}{text_in(segment)}"
  })
}
