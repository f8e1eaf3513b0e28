// Chooses the page on which each poem begins. A page's number is its folio, and even ones are on
// the left.

pub fn spread_of(folio: Int) -> Int { folio / 2 }

pub fn is_left(folio: Int) -> Bool {
  claim if folio >= 0 { result == (folio / 2 == (folio + 1) / 2) }

  folio % 2 == 0
}

// Takes each poem's count of pages, and the first folio that's free.
pub fn first_folios(lengths: [Size], first: Size) -> List<Size> {
  claim result.size == lengths.size

  // A reader never has to turn the leaf in a poem of two pages.
  claim every i in 0..lengths.size {
    if lengths[i] == 2 { result[i] % 2 == 0 }
  }

  // The poems keep their order and share no page, and a page is left blank only for that reason.
  claim every i in 0..lengths.size {
    free = if i == 0 { first } else { result[i - 1] + lengths[i - 1] }
    result[i] == free or (result[i] == free + 1 and lengths[i] == 2 and free % 2 == 1)
  }

  var folios = List<Size>(), next = first
  for length in lengths {
    if length == 2 and not is_left(next) { next += 1 }
    folios.push(next)
    next += length
  }

  folios
}

expect first_folios([1, 2, 2, 1, 3, 1, 1, 2], 4) == [4, 6, 8, 10, 11, 14, 15, 16]
expect first_folios([2], 5) == [6]
