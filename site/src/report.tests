import test_tabs { css }
import ./helpers { grid, notes, open_in_b_format, open_pages, open_poems }
import ./rules/typewriter { stanzas_sized }

with test_tabs

test "a blank page, a split stanza and a lone title are each explained" {
  tab = open_poems(["a", stanzas_sized([6, 6]), stanzas_sized([12]), stanzas_sized([10])])
  tab.click("Page notes 3")
  expect tab.texts(css(".notes li > *")) == [
    "Page 5",
    "Left blank, so that B is on one spread.",
    "Page 8",
    "A stanza of C is longer than a page, so it’s split after line 8.",
    "Page 10",
    "A heading of D ends the page, so that the stanza under it stays whole.",
  ]

  tab.click(css(".notes button", text: "Page 8"))
  expect open_pages(tab) == "Pages 8–9 of 11"
}

test "a book with plain breaks has no notes" {
  tab = open_poems([stanzas_sized([6, 6])])
  tab.click("Page notes 0")
  expect tab.is_visible("No stanza is split, and no poem needs a blank page before it.")
}

test "a page with several notes lists them all, even two that read alike" {
  tab = open_poems(["a\n[new page]\n~ b\n[new page]\nc\n\n[new page]\nd"])
  tab.click("Page notes 3")
  inner = "A [new page] after line 1 of A makes no turn, since a stanza that fits on a page is "
    + "never split."
  expect tab.texts(css(".notes li > *"))
    == ["Page 4", inner, "Page 4", inner, "Page 4", "This page of A was turned by hand."]
}

test "a title that's left alone by the blank rows under it has a note that blames them" {
  tab = open_in_b_format("\n".repeat(40) + "one")
  expect grid(tab, 4) == ["A"] and grid(tab, 5) == ["one"]
  why = "since the blank rows under it leave no room for another row."
  expect notes(tab) == ["Page 4: A heading of A ends the page, {why}"]
}
