// What an editor may rely on after choosing a width from the list. Each rule sets the collection
// twice, on today's page and on one of that width.
import ./book { Book, set_book }
import ./collection { Collection, Entry }
import ./design { Design, PageSide }
import ./entry { SetEntry, is_set_from }
import ./forced_wraps {
  ForcedWrap, forced_places, forced_wraps, is_true_entry, width_without_wraps,
}
import ./setting { SetLine, reach_ignores_the_page, reach_of }
import ./verse { read_lines }

part proofs/cures

// On a page as wide as its cure, or any wider one, a line is off the list.
pub proof fn a_cure_works(collection: Collection, width: PageSide) {
  require set_book(collection) returns _ and set_book(with_width(collection, width)) returns _

  spec today = set_book(collection)
  spec other = set_book(with_width(collection, width))

  require forced_wraps(today) returns _ and forced_wraps(other) returns _

  claim every wrap in forced_wraps(today) {
    if width.units >= wrap.cure * 10 {
      every left in forced_wraps(other) { left.place != wrap.place }
    }
  } by {
    only_the_width_differs(collection, width)
    prove every left in forced_wraps(other) {
      if left.place == wrap.place { other.design.width.units < wrap.cure * 10 }
    } by {
      is_still_too_narrow(today, other, wrap, left)
    }
  }
}

// Nothing is listed at the width that's offered to cure them all, or at any greater one. At a
// millimeter less, something is.
pub proof fn one_width_cures_them_all(collection: Collection, width: PageSide) {
  require set_book(collection) returns _ and set_book(with_width(collection, width)) returns _

  spec today = set_book(collection)
  spec other = set_book(with_width(collection, width))

  require width_without_wraps(today) returns _ and forced_wraps(other) returns _

  claim if width.units >= width_without_wraps(today) * 10 { forced_wraps(other).is_empty() }
  claim if width.units <= (width_without_wraps(today) - 1) * 10 {
    not forced_wraps(other).is_empty()
  }

  only_the_width_differs(collection, width)
  is_empty_if_all_fit(today, other, forced_wraps(other))
}

spec fn with_width(collection: Collection, width: PageSide) -> Collection {
  Collection { ..collection, design: Design { ..collection.design, width } }
}
