// The steps behind the rules on cures.
part of cures

proof fn only_the_width_differs(collection: Collection, width: PageSide) {
  require set_book(collection) returns _ and set_book(with_width(collection, width)) returns _

  spec today = set_book(collection)
  spec other = set_book(with_width(collection, width))
  claim differ_in_width(today, other) and other.design.width == width

  prove every p in 0..collection.entries.size {
    today.entries[p].id == collection.entries[p].id
      and are_alike(today.entries[p], other.entries[p], other.design.measure())
  } by {
    is_alike(collection.entries[p], today.entries[p], other.entries[p], collection.design, width)
  }
}

spec fn differ_in_width(today: Book, other: Book) -> Bool {
  other.design == Design { ..today.design, width: other.design.width }
    and other.entries.size == today.entries.size
    and (every p, entry in today.entries {
      every q in 0..p { today.entries[q].id != entry.id }
    })
    and every p, entry in today.entries {
      are_alike(entry, other.entries[p], other.design.measure())
    }
}

proof fn is_still_too_narrow(today: Book, other: Book, wrap: ForcedWrap, left: ForcedWrap) {
  require differ_in_width(today, other)
    and is_true_entry(wrap, today)
    and is_true_entry(left, other)
  require left.place == wrap.place
  claim other.design.width.units < wrap.cure * 10
}

// The first line of a poem to reach too far can't blame the line above it.
proof fn has_a_forced_line(lines: [SetLine], at: Int, measure: Int) {
  require 0 <= at < lines.size and lines[at].reach > measure
  require every i, line in lines {
    if line.reach > measure { line.gave_way() or (i > 0 and lines[i - 1].reach > measure) }
  }

  claim any line in lines { line.gave_way() }

  if not lines[at].gave_way() { has_a_forced_line(lines, at - 1, measure) }
}

proof fn is_empty_if_all_fit(today: Book, other: Book, left: [ForcedWrap]) {
  require differ_in_width(today, other)
  require left.size == other.entries.flat_map(forced_places).size
  require every wrap in left { is_true_entry(wrap, other) }

  spec measure = other.design.measure()
  claim left.is_empty() == every entry in today.entries {
    every line in entry.lines() { line.reach <= measure }
  }

  if left.is_empty() {
    prove every p, entry in today.entries {
      every i, line in entry.lines() { line.reach <= measure }
    } by {
      if line.reach > measure { has_a_forced_line(other.entries[p].lines(), i, measure) }
    }
  }
}

proof fn is_alike(entry: Entry, today: SetEntry, other: SetEntry, design: Design, width: PageSide) {
  spec wider = Design { ..design, width }

  require is_set_from(today, entry, design) and is_set_from(other, entry, wider)

  claim are_alike(today, other, wider.measure())

  // Only a poem has lines, and the page's width has no part in how far they reach.
  spec lines = read_lines(entry.title, entry.text)
  prove every i in 0..lines.size { reach_of(lines, i, wider) == reach_of(lines, i, design) } by {
    reach_ignores_the_page(lines, i, design, width)
  }
}

spec fn are_alike(today: SetEntry, other: SetEntry, measure: Int) -> Bool {
  today.id == other.id
    and today.lines().size == other.lines().size
    and (every i, line in other.lines() {
      line.source == today.lines()[i].source and line.reach == today.lines()[i].reach
    })
    and (every i, line in other.lines() {
      every j in 0..i { other.lines()[j].source < line.source }
    })
    and (every line in other.lines() {
      if line.reach <= measure { not line.gave_way() }
    })
    and every i, line in other.lines() {
      if line.reach > measure {
        line.gave_way() or (i > 0 and other.lines()[i - 1].reach > measure)
      }
    }
}
