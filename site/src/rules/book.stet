// Puts a collection's pages in order.
import ./collection { Collection }
import ./design { Design }
import ./front_matter { ContentsRow, Display, contents_pages, display }
import ./paging { Piece }
import ./poem { SetPoem, set_poem }
import ./spreads { first_folios, spread_of }

pub type Page =
  | blank
  | title(title: Display, author: Display)
  | contents(rows: List<ContentsRow>)
  // `position` is the poem's place in the book, and `part` counts its own pages from 0.
  | verse(position: Size, part: Size)

pub data Book {
  title: Text,
  design: Design,
  poems: List<SetPoem>,
  // The folio on which each poem begins.
  folios: List<Size>,
  pages: List<Page>,
}

pub fn set_book(collection: Collection) -> Book {
  design = collection.design
  poems = collection.poems.map(poem => set_poem(poem, design))
  var pages = front_pages(collection, poems)
  folios = first_folios(poems.map(poem => poem.page_count()), pages.size + 1)
  for position, poem in poems {
    while pages.size + 1 < folios[position] { pages.push(:blank) }
    for part in 0..poem.page_count() { pages.push(:verse(position, part)) }
  }

  Book { title: collection.title, design, poems, folios, pages }
}

fn front_pages(collection: Collection, poems: [SetPoem]) -> List<Page> {
  design = collection.design
  title =
    Page.title(display(collection.title, 220, design), display(collection.author, 120, design))
  if poems.is_empty() { return [title] }
  [title, Page.blank] + contents_pages(poems, design).map(rows => Page.contents(rows))
}

pub fn Book.page(self, folio: Int) -> read Page? { @pages.get(folio - 1) }

pub fn Book.last_spread(self) -> Int { spread_of(@pages.size) }

// The first spread has no left page, and the last may have no right one.
pub fn Book.folios_of(self, spread: Int) -> List<Int> {
  [spread * 2, spread * 2 + 1].filter(folio => 1 <= folio <= @pages.size)
}

pub fn Book.pieces_on(self, folio: Int) -> List<Piece> {
  some(:verse(position, part)) = @page(folio) else return []
  @poems[position].pieces.filter(piece => piece.at.page == part)
}

pub fn Book.folio_of(self, position: Int, source: Int) -> Int {
  @folios[position] + @poems[position].page_of(source)
}
