// Compares whole books with a slow model, which adds one page at a time.
import ./book { Book, set_book }
import ./collection { Collection, Form }
import ./design { Design, Multiple }
import ./page_notes { page_notes }
import ./typewriter { Few, made_up, stanzas_sized, text_in, typewriter }

// A poem or prose takes one page, and `more` after it.
data Item { form: Form, is_titled: Bool, more: Few }
data Plan { items: List<Item>, has_notice: Bool, has_dedication: Bool, multiple: Multiple }

fn book_of(plan: Plan) -> Book {
  var entries = List<(Form, Str, Text)>()
  for item in plan.items {
    text = match item.form {
      :poem => stanzas_sized(List.filled(1 + item.more, 6))
      :part => "an epigraph"
      :prose => "a\n".repeat(3 + 10 * item.more)
    }

    entries.push((item.form, if item.is_titled { "Title" } else { "" }, text))
  }

  set_book(Collection {
    ..made_up(entries, design: Design { ..typewriter(), multiple: plan.multiple }),
    notice: if plan.has_notice { "©" } else { "" },
    dedication: if plan.has_dedication { "for M" } else { "" },
  })
}

fn is_listed(item: Item) -> Bool { item.form != :prose or item.is_titled }

// An entry's pages go by its position. A page of contents holds eight entries.
fn slow_pages(plan: Plan) -> List<Text> {
  var pages: List<Text> = ["title", if plan.has_notice { "notice" } else { "blank" }]
  if plan.has_dedication { pages.extend(["dedication", "blank"]) }
  for _ in 0..plan.items.count(is_listed).ceil_div(8) { pages.push("contents") }
  for at, item in plan.items {
    is_next_right = pages.size % 2 == 0
    is_two_page_poem = item.form == :poem and item.more == 1
    if item.form == :part and not is_next_right { pages.push("blank") }
    if is_two_page_poem and is_next_right { pages.push("blank") }
    if item.form != :part and not is_two_page_poem and at > 0 and plan.items[at - 1].form == :part {
      pages.push("blank")
    }

    for _ in 0..=(if item.form == :part { 0 } else { item.more }) { pages.push("{at}") }
  }

  if pages.last() == "blank" { _ = pages.pop() }
  while pages.size % plan.multiple != 0 { pages.push("added") }
  pages
}

test "a book has the model's pages" (plan: Plan) {
  pages = book_of(plan).pages.map(page => match page {
    :blank => "blank"
    :title(..) => "title"
    :notice(_) => "notice"
    :dedication(_) => "dedication"
    :contents(_) => "contents"
    :body(position, _) => "{position}"
  })

  expect pages == slow_pages(plan).map(page => page.replace("added", "blank"))
}

test "the contents give each name with its first page" (plan: Plan) {
  (book, pages) = (book_of(plan), slow_pages(plan))
  var expected = List<Text>(), listed = List<Text>()
  for at, item in plan.items {
    if not is_listed(item) { continue }
    parts = plan.items[..at + 1].count(it => it.form == :part)
    untitled = if item.form == :part { "Part {parts}" } else { "‘line 1’" }
    first = pages.find("{at}") else panic("each entry has a page")
    expected.push("{if item.is_titled { "Title" } else { untitled }} {first + 1}")
  }

  for page in book.pages {
    :contents(rows) = page else continue
    for row in rows {
      name = text_in(row.segment)
      listed.push("{name} {book.folios[row.position]}")
    }
  }

  expect listed == expected
}

test "each blank page after the contents has a note, and the added ones share one" (plan: Plan) {
  pages = slow_pages(plan)
  front = if plan.has_dedication { 4 } else { 2 }
  expected = List.filled_by(pages.size, at => at + 1).filter(folio => {
    (folio > front and pages[folio - 1] == "blank") or pages.find("added") == folio - 1
  })

  expect page_notes(book_of(plan)).map(note => note.folio) == expected
}
