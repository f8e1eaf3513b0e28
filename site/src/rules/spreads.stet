// Chooses the page on which each entry begins. A page's number is its folio, and even ones are on
// the left.
import ./collection { Form }

pub fn spread_of(folio: Int) -> Int { folio / 2 }

pub fn is_left(folio: Int) -> Bool {
  claim if folio >= 0 { result == (folio / 2 == (folio + 1) / 2) }

  folio % 2 == 0
}

// An entry's form, and its count of pages.
pub data Footprint { form: Form, pages: Size }

pub fn Footprint.is_one_spread(self) -> Bool { @form == :poem and @pages == 2 }

// `first` is the first folio that's free.
pub fn first_folios(footprints: [Footprint], first: Size) -> List<Size> {
  claim result.size == footprints.size

  // The entries keep their order and share no page, and one waits a page only to change sides.
  claim every i, footprint in footprints {
    free = if i == 0 { first } else { result[i - 1] + footprints[i - 1].pages }
    follows_part = i > 0 and footprints[i - 1].form == :part
    result[i]
      == free + if must_wait(footprint.form, footprint.pages, follows_part, free) { 1 } else { 0 }
  }

  var folios = List<Size>(), next = first, follows_part = false
  for at, footprint in footprints {
    invariant next == if at == 0 { first } else { folios[at - 1] + footprints[at - 1].pages }
    invariant follows_part == (at > 0 and footprints[at - 1].form == :part)

    if footprint.is_one_spread() {
      if not is_left(next) { next += 1 }
    } else if (footprint.form == :part or follows_part) and is_left(next) {
      next += 1
    }

    folios.push(next)
    next += footprint.pages
    follows_part = footprint.form == :part
  }

  folios
}

// A poem of two pages begins on a left page. A part, and anything else after one, begins on a
// right.
pub spec fn must_wait(form: Form, pages: Int, follows_part: Bool, free: Int) -> Bool {
  if form == :poem and pages == 2 { return free % 2 == 1 }
  (form == :part or follows_part) and free % 2 == 0
}
