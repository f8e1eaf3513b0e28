// A design whose sums can be done by hand, and poems to try on it.
import ./collection { Collection, Form }
import ./design { Design, PageSide }

// Each character is 2.54 mm wide, and each row is 6.35 mm deep. At its usual width, the page holds
// 30 characters across and 10 rows down.
pub fn typewriter(width: PageSide = 97) -> Design {
  Design {
    width,
    height: 100,
    inner: 10,
    outer: 10,
    top: 15,
    bottom: 20,
    face: :courier,
    size: 12,
    spacing: 150,
  }
}

pub type Letters = Int where 1 <= it <= 34
pub type Few = Int where 0 <= it <= 2

// One line of a generated poem, with the blank rows above it.
pub data Sketch {
  blanks: Few,
  indent: Letters?,
  is_step: Bool,
  first: Letters,
  rest: List<Letters>,
}

pub fn Sketch.words(self) -> Text {
  alphabet = "abcdefghijklmnopqrstuvwxyzABCDEFGH"
  var words: Text = alphabet.first_bytes(@first)
  for letters in @rest { words.add(" {alphabet.first_bytes(letters)}") }
  words
}

pub fn typed(sketches: [Sketch]) -> Text {
  var text = ""
  for sketch in sketches {
    text.add("\n".repeat(sketch.blanks) + " ".repeat(sketch.indent else 0))
    text.add("{if sketch.is_step { "> " } else { "" }}{sketch.words()}\n")
  }

  text
}

// Stanzas of these sizes, whose lines read "line 1", "line 2" and so on through the poem.
pub fn stanzas_sized(sizes: [Int]) -> Text {
  var text = "", count = 0
  for size in sizes {
    for number in count + 1..=count + size { text.add("line {number}\n") }
    text.add("\n")
    count += size
  }

  text
}

// The poems are called A, B, C and so on, and their ids count from 1.
pub fn collection_of(texts: [Text]) -> Collection {
  var collection = Collection { title: "Trials", design: typewriter(), entries: [] }
  for at, text in texts {
    _ = collection.insert(at, :poem, "{Char(u8(65 + at % 26))}", text)
  }

  collection
}

// Each entry is its form, its title and its text.
pub fn made_up(entries: [(Form, Str, Text)], design: Design = typewriter()) -> Collection {
  var collection = Collection { title: "Trials", design, entries: [] }
  for at, (form, title, text) in entries { _ = collection.insert(at, form, title, text) }
  collection
}
