import ./words { plain_text }

fn name(entry: Entry) -> Text { plain_text(entry.name_words(0)) }

test "a poem goes by its title, or else by its first line of verse" {
  expect name(Entry { id: 1, title: "On *Hamlet*", text: "a" }) == "On Hamlet"
  expect name(Entry { id: 1, text: "~ for Ann\n\n  Hope is\nthe thing" }) == "‘Hope is’"
  expect name(Entry { id: 1 }) == "Untitled"
}

test "prose without a title goes by its first few words" {
  expect name(Entry { id: 1, form: :prose, text: "\n # 1 first came in *Salt*" })
    == "‘# 1 first came…’"
  expect name(Entry { id: 1, form: :prose, text: "With thanks to all\nof you" })
    == "‘With thanks to all’"
  expect name(Entry { id: 1, form: :prose, text: "\u{200e}" }) == "Untitled"
}

test "a new poem gets an id of its own" {
  var collection = Collection { entries: [Entry { id: 7 }, Entry { id: 2 }] }
  expect collection.insert(1, :poem, "a", "") == 8
  collection.remove(7)
  expect collection.insert(99, :poem, "b", "") == 9
  expect collection.entries.map(poem => poem.id) == [8, 2, 9]
}

test "a saved collection with a repeated id or an impossible page is refused" {
  expect json.try_decode<Collection>(`{"poems":[{"id":1},{"id":2}]}`) is not none
  expect json.try_decode<Collection>(`{"poems":[{"id":1},{"id":1}]}`) is none
  expect json.try_decode<Collection>(`{"poems":[],"design":{"inner":300}}`) is none
  expect json.try_decode<Collection>(`{"poems":[],"design":{"multiple":3}}`) is none
  expect json.try_decode<Collection>(`{"name":"some other file"}`) is none
}

test "a notice and a dedication are read with plain line breaks" {
  read = read_collection(`{"poems":[],"notice":"a\u2028b","dedication":"c\rd"}`)
  expect read?.notice == "a\nb" and read?.dedication == "c\nd"
}
