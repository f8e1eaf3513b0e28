import ./typewriter { collection_of, long_line, made_up, typewriter }

// Each entry's line and cure, on a page of this width.
fn listed(texts: [Text], width: PageSide) -> List<Text> {
  book = set_book(Collection { ..collection_of(texts), design: typewriter(width) })
  forced_wraps(book).map(wrap => "{wrap.poem}, {wrap.line}: {wrap.cure}")
}

// The line has 33 characters and its step makes 61, which with the margins take 103.8 and 174.9 mm.
test "a step's cure has room for the line above too, though that's wrapped today" {
  poems: List<Text> = ["the quick brown fox jumps over it\n> and then goes home to sleep"]
  expect listed(poems, 97) == ["A, line 1: 104", "A, line 1, step: 175"]
  expect listed(poems, each(104, 174.9)) == ["A, line 1, step: 175"]
  expect listed(poems, each(175, 400)).is_empty()
}

test "a step that fits after a wrap isn't listed until that wrap is cured" {
  poems: List<Text> = ["the quick brown fox jumps over it\n> twice"]
  expect listed(poems, 97) == ["A, line 1: 104"]
  expect listed(poems, 104) == ["A, line 1, step: 120"]
  expect width_without_wraps(set_book(collection_of(poems))) == 120
}

// An epigraph's characters take 2.286 mm, and a heading's take 2.54.
test "a heading and an epigraph are each cured in their own size of type" {
  expect listed(["# {long_line}", "~ {long_line}"], 97)
    == ["A, section heading: 117", "B, epigraph: 107"]
}

test "prose and parts are never listed, and don't count toward a cure" {
  (long, verse) = ("the quick brown fox ".repeat(9), "the quick brown fox jumps over it")
  book = set_book(made_up([(:prose, long, long), (:part, long, long), (:poem, "A", verse)]))
  expect forced_wraps(book).map(wrap => (wrap.poem, wrap.folio)) == [("A", book.folios[2])]
  expect width_without_wraps(book) == 104
}
