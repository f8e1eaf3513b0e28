// Puts a collection's pages in order.
import ./centered { CenteredRow, TitlePage, dedication_rows, notice_rows, title_page }
import ./collection { Collection }
import ./contents { ContentsRow, contents_pages, listed_positions, numbered }
import ./design { Design }
import ./entry { SetEntry, is_set_from, set_entries }
import ./page_rules { is_in_page_order, is_paged }
import ./piece { Piece }
import ./prose { PlacedRow, are_in_page_order }
import ./spreads { Footprint, first_folios, must_wait, spread_of }
import ./stanzas { has_opening }

pub type Page =
  | blank
  | title(page: TitlePage)
  | notice(rows: List<CenteredRow>)
  | dedication(rows: List<CenteredRow>)
  | contents(rows: List<ContentsRow>)
  // `position` is an entry's place in the book, and `leaf` counts its own pages from 0.
  | body(position: Size, leaf: Size)

pub type Book {
  pub readonly title: Text,
  pub readonly design: Design,
  pub readonly entries: List<SetEntry>,
  // The folio on which each entry begins.
  pub readonly folios: List<Size>,
  pub readonly pages: List<Page>,
  // How many of those are blank ones, added at the end to reach the design's multiple.
  pub readonly padding: Size,
}
  claim @folios.size == @entries.size and has_own_pages(@pages, @entries, @folios)

pub fn set_book(collection: Collection) -> Book {
  // The book has each entry once and in order, set to the chosen design.
  claim result.design == collection.design and result.entries.size == collection.entries.size
  claim every i, entry in result.entries {
    is_set_from(entry, collection.entries[i], collection.design)
  }

  claim every entry in result.entries { is_paged(entry.pieces(), collection.design.depth()) }

  // Turning its pages shows every piece of every poem, once and in order.
  claim result.pages.flat_map(page => shown_on(page, result.entries))
    == result.entries.flat_map(entry => entry.pieces())

  // It shows every row of prose in the same way.
  claim result.pages.flat_map(page => prose_shown_on(page, result.entries))
    == result.entries.flat_map(entry => entry.prose_rows())

  // The contents have the folio of each poem, part and titled prose, once and in order.
  claim result.pages.flat_map(numbered_on) == listed_positions(result.entries)

  // A reader never has to turn the leaf in a poem of two pages.
  claim every i, entry in result.entries {
    if entry.form() == :poem and entry.extent() == 2 {
      result.folios[i] / 2 == (result.folios[i] + 1) / 2
    }
  }

  // A part is on a right page.
  claim every i, entry in collection.entries {
    if entry.form == :part { result.folios[i] % 2 == 1 }
  }

  // Each entry begins on the first free page, unless a blank one brings it to its side.
  spec front = front_pages(collection, result.entries).size
  claim result.pages.size - result.padding + 1 == free_after(result.entries, result.folios, front)
  claim every i, entry in result.entries {
    free = free_after(result.entries[..i], result.folios, front)
    follows_part = i > 0 and result.entries[i - 1].form() == :part
    if must_wait(entry.form(), entry.extent(), follows_part, free) {
      result.folios[i] == free + 1 and result.pages[free - 1] is :blank
    } else {
      result.folios[i] == free
    }
  }

  // The fewest blank pages that reach a multiple come after those.
  claim result.pages.size % collection.design.multiple == 0
  claim result.padding < collection.design.multiple
  claim every at in result.pages.size - result.padding..result.pages.size {
    result.pages[at] is :blank
  }

  design = collection.design
  entries = set_entries(collection.entries, design)
  var pages = front_pages(collection, entries)
  footprints = entries.map(entry => Footprint { form: entry.form(), pages: entry.page_count() })
  folios = first_folios(footprints, pages.size + 1)
  spec opening = pages.size
  for position, entry in entries {
    invariant pages.size + 1 == free_after(entries[..position], folios, opening)
    invariant has_own_pages(pages, entries[..position], folios)
    invariant pages.flat_map(page => shown_on(page, entries))
      == entries[..position].flat_map(it => it.pieces())
    invariant pages.flat_map(page => prose_shown_on(page, entries))
      == entries[..position].flat_map(it => it.prose_rows())
    invariant pages.flat_map(numbered_on) == listed_positions(entries)
    invariant every i in 0..position {
      every folio in free_after(entries[..i], folios, opening)..folios[i] {
        pages[folio - 1] is :blank
      }
    }

    add_blanks(edit pages, folios[position] - 1 - pages.size, proof_only(entries))
    spec padded = pages
    for leaf in 0..entry.page_count() {
      invariant pages.size == padded.size + leaf and pages[..padded.size] == padded
      invariant every i in padded.size..pages.size {
        pages[i] is :body(owner, n) and owner == position and n == i - padded.size
      }

      invariant pages.flat_map(page => shown_on(page, entries))
        == entries[..position].flat_map(it => it.pieces())
          + entry.pieces().filter(piece => piece.at.page < leaf)

      invariant pages.flat_map(page => prose_shown_on(page, entries))
        == entries[..position].flat_map(it => it.prose_rows())
          + entry.prose_rows().filter(placed => placed.at.page < leaf)
      invariant pages.flat_map(numbered_on) == listed_positions(entries)

      proof turn_a_page(entry.pieces(), leaf)
      proof turn_a_prose_page(entry.prose_rows(), leaf)
      pages.push(:body(position, leaf))
    }
  }

  padding = (design.multiple - pages.size % design.multiple) % design.multiple
  add_blanks(edit pages, padding, proof_only(entries))
  Book { title: collection.title, design, entries, folios, pages, padding }
}

fn add_blanks(edit pages: List<Page>, count: Size, entries: ProofOnly<[SetEntry]>) {
  claim pages.size == old pages.size + count and pages[..old pages.size] == old pages
  claim every at in old pages.size..pages.size { pages[at] is :blank }
  claim show_the_same(pages, old pages, entries)

  for added in 0..count {
    invariant pages.size == old pages.size + added and pages[..old pages.size] == old pages

    pages.push(:blank)
  }
}

spec fn show_the_same(these: [Page], those: [Page], entries: [SetEntry]) -> Bool {
  these.flat_map(page => shown_on(page, entries)) == those.flat_map(page => shown_on(page, entries))
    and these.flat_map(page => prose_shown_on(page, entries))
      == those.flat_map(page => prose_shown_on(page, entries))
    and these.flat_map(numbered_on) == those.flat_map(numbered_on)
}

// Each entry has the pages from its folio on, and no other page has any of it.
spec fn has_own_pages(pages: [Page], entries: [SetEntry], folios: [Size]) -> Bool {
  if entries.size > folios.size { return false }
  has_each = every i, entry in entries {
    1 <= folios[i]
      and folios[i] + entry.extent() - 1 <= pages.size
      and every at in folios[i] - 1..folios[i] + entry.extent() - 1 {
        pages[at] is :body(position, leaf) and position == i and leaf == at + 1 - folios[i]
      }
  }

  has_each and every at, page in pages {
    if page is :body(position, leaf) {
      position < entries.size
        and leaf < entries[position].extent()
        and at + 1 == folios[position] + leaf
    }
  }
}

// The first folio after the front pages and these entries.
spec fn free_after(entries: [SetEntry], folios: [Size], front: Int) -> Int {
  require entries.size <= folios.size

  last = entries.last() else return front + 1
  folios[entries.size - 1] + last.extent()
}

spec fn shown_on(page: Page, entries: [SetEntry]) -> [Piece] {
  :body(position, leaf) = page else return []
  entry = entries.get(position) else return []
  entry.pieces().filter(piece => piece.at.page == leaf)
}

spec fn prose_shown_on(page: Page, entries: [SetEntry]) -> [PlacedRow] {
  :body(position, leaf) = page else return []
  entry = entries.get(position) else return []
  entry.prose_rows().filter(placed => placed.at.page == leaf)
}

spec fn numbered_on(page: Page) -> [Int] {
  if page is :contents(rows) { numbered(rows) } else { [] }
}

proof fn turn_a_page(pieces: [Piece], page: Int) {
  require is_in_page_order(pieces)
  claim pieces.filter(piece => piece.at.page < page + 1)
    == pieces.filter(piece => piece.at.page < page) + pieces.filter(piece => piece.at.page == page)

  if pieces.size > 0 { turn_a_page(pieces[..pieces.size - 1], page) }
}

proof fn turn_a_prose_page(rows: [PlacedRow], page: Int) {
  require are_in_page_order(rows)
  claim rows.filter(placed => placed.at.page < page + 1)
    == rows.filter(placed => placed.at.page < page) + rows.filter(placed => placed.at.page == page)

  if rows.size > 0 { turn_a_prose_page(rows[..rows.size - 1], page) }
}

fn front_pages(collection: Collection, entries: [SetEntry]) -> List<Page> {
  claim every page in result { page is not :body(..) }
  claim result.flat_map(numbered_on) == listed_positions(entries)

  design = collection.design
  notice = notice_rows(collection.notice, design)
  dedication = dedication_rows(collection.dedication, design)
  var pages: List<Page> = [:title(title_page(collection.title, collection.author, design))]
  pages.push(if notice.is_empty() { :blank } else { :notice(notice) })
  if not dedication.is_empty() { pages.extend([:dedication(dedication), :blank]) }

  // A blank back only counts if something follows it.
  if entries.is_empty() and pages.last() is some(:blank) { _ = pages.pop() }
  contents = contents_pages(entries, design)
  for at, rows in contents {
    invariant pages.flat_map(numbered_on) == contents[..at].flat_map(numbered)

    pages.push(:contents(rows))
  }

  pages
}

pub fn Book.page(self, folio: Int) -> read Page? { @pages.get(folio - 1) }

pub fn Book.last_spread(self) -> Int {
  claim result == @pages.size / 2

  spread_of(@pages.size)
}

// The first spread has no left page, and the last may have no right one.
pub fn Book.folios_of(self, spread: Int) -> List<Int> {
  claim every folio: Int {
    result.has(folio) == (1 <= folio <= @pages.size and folio / 2 == spread)
  }

  [spread * 2, spread * 2 + 1].filter(folio => 1 <= folio <= @pages.size)
}

pub fn Book.pieces_on(self, folio: Int) -> List<Piece> {
  claim result == if 1 <= folio <= @pages.size { shown_on(@pages[folio - 1], @entries) } else { [] }

  some(:body(position, leaf)) = @page(folio) else return []
  @entries[position].pieces().filter(piece => piece.at.page == leaf)
}

pub fn Book.prose_on(self, folio: Int) -> List<PlacedRow> {
  claim result
    == if 1 <= folio <= @pages.size { prose_shown_on(@pages[folio - 1], @entries) } else { [] }

  some(:body(position, leaf)) = @page(folio) else return []
  @entries[position].prose_rows().filter(placed => placed.at.page == leaf)
}

// A paragraph may run over many pages, so in prose it's the page of its `word`, counted from 1.
pub fn Book.folio_of(self, position: Int, source: Int, word: Int = 0) -> Int {
  require 0 <= position < @entries.size
  claim if any line in @entries[position].lines() { line.source == source } {
    @opens_on(result, position, source)
  }

  @folios[position] + match @entries[position].body {
    :poem(poem) => poem.page_of(source)
    :part(_) => 0
    :prose(prose) => prose.page_of(source, word)
  }
}

// That page belongs to this poem, and shows the first row of the line that was typed at `source`.
pub spec fn Book.opens_on(self, folio: Int, position: Int, source: Int) -> Bool {
  page = @pages.get(folio - 1) else return false
  page is :body(owner, _)
    and owner == position
    and any piece in shown_on(page, @entries) { has_opening(piece.rows, source) }
}
