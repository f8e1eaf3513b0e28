import random
import test_tabs { css }
import ./helpers { open_poems }
import ./rules/typewriter { Letters, Sketch, stanzas_sized, typed }

test "a printout has every page at its real size, and none of the editor" with test_tabs {
  tab = open_poems(["a", stanzas_sized([12])])
  tab.set_printing(true)
  expect tab.count(css(".printed")) == 7 and not tab.is_visible("New poem")
  expect tab.texts(css(".printed .folio")) == ["4", "6", "7"]
  expect tab.texts(css(".printed .continuation")) == ["[stanza continues]", "[stanza continued]"]

  // The page is 97 by 100 mm, and a browser has 96 pixels to the inch.
  for box in tab.bounding_boxes(css(".printed")) {
    expect (box.width - 366.6).abs() < 0.1 and (box.height - 377.9).abs() < 0.1
  }

  tab.set_printing(false)
  expect tab.count(css(".printed")) == 0 and tab.is_visible("New poem")
}

// Opening a tab takes seconds, so these are drawn as one long poem and not as many short ones.
fn drawn_lines(count: Size) -> List<Sketch> {
  var rng = random.new(1)
  List.filled_by(count, _ => Sketch {
    blanks: rng.below(3),
    indent: Letters.of(rng.below(70)),
    is_step: rng.below(2) == 0,
    first: 1 + rng.below(34),
    rest: List.filled_by(rng.below(4), _ => Letters(1 + rng.below(34))),
  })
}

test "joining each printed wrap to the row above gives the poet's lines" with test_tabs {
  set_time_limit(120s)
  sketches = drawn_lines(300)
  tab = open_poems([typed(sketches).replace("> ", each("> ", "~ ", "# "))])
  tab.set_printing(true)
  var text = "", is_after_arrow = false
  for seen in tab.texts(css(".printed .stanza > :not(.set-title) :is(.wrap-arrow, .words)")) {
    // An arrow is drawn, so it has no text.
    if not seen.is_empty() { text.add("{if is_after_arrow { " " } else { "\n" }}{seen}") }
    is_after_arrow = seen.is_empty()
  }

  expect text == sketches.map(sketch => "\n{sketch.words()}").join("")
}
