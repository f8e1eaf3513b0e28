import ./typed_rows { Typed, text_of }
import ./typewriter { Few, Letters, Sketch, collection_of, made_up, stanzas_sized, text_in, typed }

fn outline(book: Book) -> Text {
  names = book.pages.map(page => match page {
    :blank => "-"
    :title(..) => "title"
    :notice(_) => "notice"
    :dedication(_) => "dedication"
    :contents(_) => "contents"
    :body(position, _) => book.entries[position].name()
  })

  names.join(" ")
}

test "a poem of two pages waits for a left page, and a longer one doesn't" {
  (short, two, three) = (stanzas_sized([4]), stanzas_sized([6, 6]), stanzas_sized([6, 6, 6]))
  book = set_book(collection_of([short, two, "", three, two]))
  expect outline(book) == "title - contents A - B B C D D D E E"
  expect book.folios == [4, 6, 8, 9, 12]
}

test "a part takes a right page, and only a poem of two pages begins on its back" {
  (text, expected) = each(
    ("a", "P - A - Q"),
    (stanzas_sized([6, 6]), "P A A - Q"),
    (stanzas_sized([6, 6, 6]), "P - A A A - Q"),
  )

  book = set_book(made_up([(:part, "P", ""), (:poem, "A", text), (:part, "Q", "")]))
  expect outline(book) == "title - contents - {expected}"
}

test "an untitled part is numbered among all the parts" {
  book = set_book(made_up([(:poem, "A", ""), (:part, "P", ""), (:poem, "B", ""), (:part, " ", "")]))
  expect outline(book) == "title - contents A P - B - Part 2"
}

test "prose never waits for a spread, but leaves a part's back blank" {
  two = "a\n".repeat(12)
  book =
    set_book(made_up([(:poem, "A", ""), (:prose, "N", two), (:part, "P", ""), (:prose, "M", two)]))
  expect outline(book) == "title - contents A N N P - M M"
}

test "a book of untitled prose alone has no contents" {
  expect outline(set_book(made_up([(:prose, "", "a")]))) == "title - ‘a’"
}

test "long contents push the poems back" {
  book = set_book(collection_of(List.filled(9, "a")))
  expect outline(book) == "title - contents contents A B C D E F G H I"
}

test "a book with no poems is only its title page" {
  book = set_book(collection_of([]))
  expect outline(book) == "title" and book.last_spread() == 0 and book.folios_of(0) == [1]
}

fn with_front(notice: Str, dedication: Str, poems: Size) -> Text {
  outline(set_book(Collection { ..collection_of(List.filled(poems, "a")), notice, dedication }))
}

test with_front {
  "©", "", 1       => "title notice contents A"
  "", "for M", 1   => "title - dedication - contents A"
  "©", "for M", 1  => "title notice dedication - contents A"
  " \n", "\n\t", 1 => "title - contents A"
  "©", "", 0       => "title notice"
  "", "for M", 0   => "title - dedication"
}

test "a row of the editor leads to the page of its line" {
  book = set_book(collection_of([stanzas_sized([6, 6])]))
  expect [0, 6, 7, 8, 99].map(source => book.folio_of(0, source)) == [4, 4, 4, 5, 5]
}

// The paragraph has a word to a row, with eight on page 4, ten on page 5 and two on page 6.
test "a word of a paragraph leads to its own page" {
  book = set_book(made_up([(:prose, "N", "abcdefghijklmnopqrst ".repeat(20) + "\n\nend")]))
  expect [0, 8, 9, 18, 19, 99].map(word => book.folio_of(0, 1, word: word)) == [4, 4, 5, 5, 6, 6]
  expect [0, 2, 3].map(source => book.folio_of(0, source)) == [4, 6, 6]
}

// This has only what a reader has: the rows of each page, the wraps, and the continuation marks.
fn read_back(book: Book) -> List<List<Text>> {
  var stanzas = List<List<Text>>(), continues = false
  for folio in 1..=book.pages.size {
    var end: Int? = none
    for piece in book.pieces_on(folio) {
      if not continues and end != piece.at.row { stanzas.push([]) }
      edit lines = stanzas[stanzas.size - 1]
      for row in piece.rows {
        words = text_in(row.segment)
        if row.segment.is_wrap {
          expect not lines.is_empty()
          lines[lines.size - 1].add(" {words}")
        } else {
          lines.push(words)
        }
      }

      (end, continues) = (piece.at.row + piece.rows.size, piece.continues)
    }
  }

  stanzas
}

test "the pages read back as the poet's words, lines and stanzas" (
  sketches: List<Sketch>,
  design: Design,
) {
  var expected: List<List<Text>> = [["A"]]
  for at, sketch in sketches {
    if at == 0 or sketch.blanks > 0 { expected.push([]) }
    expected[expected.size - 1].push(sketch.words())
  }

  expect read_back(set_book(Collection { ..collection_of([typed(sketches)]), design })) == expected
}

test "in a whole book, only long stanzas split and two-page poems face" (
  poems: List<List<Letters>>,
) {
  book = set_book(collection_of(poems.map(sizes => stanzas_sized(sizes.map(size => Int(size))))))
  for position, sizes in poems {
    folios = List.filled_by(book.pages.size, at => at + 1).filter(folio => {
      book.page(folio) is some(:body(owner, _)) and owner == position
    })

    expect folios[0] == book.folios[position]
    if folios.size == 2 { expect book.folios_of(spread_of(folios[0])) == folios }
    pieces = folios.flat_map(folio => book.pieces_on(folio))
    unmarked = pieces.filter(piece => not piece.continues and not piece.is_continued)

    // The first is the title.
    expect unmarked[1..].map(piece => Int(piece.rows.size))
      == sizes.filter(size => size <= 10).map(size => Int(size))
  }
}

test "any text at all can be set" (title: Text, text: Text, design: Design) {
  book = set_book(Collection { ..collection_of([text]), title, design })
  expect book.pages.size >= 4
}

// The first and last rows of the stanza that has this one. A stanza is all that lies between two
// lines of verse with no blank row or heading between them.
fn stanza_around(rows: [Typed], at: Int) -> (Int, Int)? {
  from = (rows[..at + 1].find_last_where(row => row is :blank | :heading) else -1) + 1
  to = at + (rows[at..].find_where(row => row is :blank | :heading) else rows.size - at)
  verse = List.filled_by(rows.size, i => i).filter(i => { from <= i < to and rows[i].is_verse })

  (first, last) = (try verse.first(), try verse.last())
  if first <= at <= last { (first, last) } else { none }
}

test "a page turns inside a stanza only if it's too long, and is marked just then" (
  stretches: List<(Typed, Few)>,
) {
  rows = stretches.flat_map(((row, more)) => List.filled(1 + more, row))
  pieces = set_book(collection_of([text_of(rows)])).entries[0].pieces()

  // The first piece is the title.
  set = pieces[1..].flat_map(piece => piece.rows)
  for at in 2..pieces.size {
    (above, below) = (pieces[at - 1], pieces[at])
    before = stanza_around(rows, above.rows[above.rows.size - 1].source - 1)
    after = stanza_around(rows, below.rows[0].source - 1)
    (first, last) = before else after else continue
    is_split = before == after and above.at.page != below.at.page
    expect (above.continues, below.is_continued) == (is_split, is_split)
    if is_split { expect set.count(row => first < row.source <= last + 1) > 10 }
  }
}
