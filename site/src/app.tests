import test_tabs { css, open_tab, role }
import ./helpers { field, key_in, listed_entries, on_page, open_pages, open_poems, rows_on, sheets }
import ./rules/typewriter { long_line }

with test_tabs

test "a first visit opens the sample at its first poem" {
  tab = open_tab("/")
  expect open_pages(tab) == "Pages 4–5 of 11" and tab.value("Poem title") == "To the Compositor"
  expect listed_entries(tab).ends_with("Pied Beauty 6 Dover Beach 8 My Last Duchess 10")
  expect tab.is_visible("Forced wraps 4") and tab.is_visible("Page notes 2")
}

test "the example in README.md works as it's shown" {
  set_time_limit(120s)
  tab = open_tab("/")
  tab.resize(1440, 900)
  tab.click("File")
  tab.click("Start an empty book")
  tab.click("Replace")
  tab.type("Poem title", "Harbor")
  tab.focus(field)
  kept = "The long evening light goes over the water and the boats"
  key_in(tab, "The tide is out.\n> No one calls.\n{kept} come home at last\n  and a gull waits.")
  expect rows_on(tab, 4) == [
    "Harbor",
    "The tide is out.",
    "No one calls.",
    kept,
    "come home at last",
    "and a gull waits.",
  ]
  expect tab.texts(on_page(4, ".wrap .wrap-arrow + .words")) == ["come home at last"]
  expect tab.texts(css(".wraps td"))
    == ["Harbor, line 2", "…the boats come home at last", "4", "152 mm"]
  expect sheets(tab)[1..4] == ["", "", "Contents Harbor 4"] and sheets(tab).size - 1 == 4

  tab.click("Widen to 152 mm for Harbor, line 2")
  expect rows_on(tab, 4).has("{kept} come home at last") and tab.is_visible("Forced wraps 0")
}

test "on a phone each part has a tab, and a wrap still leads to its line" {
  tab = open_poems(["{long_line}\nb"])
  tab.resize(390, 800)
  for name in ["Poems", "Design", "Pages", "Wraps"] {
    tab.click(role(:tab, name))
    expect not tab.overflows_horizontally(css("html"))
  }

  tab.click("A, line 1")
  tab.press("s")
  expect tab.value("Verse") == "{long_line}s\nb"
}

test "widening the window leaves a tab that only phones have" {
  tab = open_poems(["a"])
  tab.resize(390, 800)
  tab.click(role(:tab, "Pages"))
  tab.resize(1200, 800)
  expect tab.count(css(".spread")) == 1 and tab.value("Verse") == "a"
}

test "random use doesn't break the page" {
  set_time_limit(120s)
  open_tab("/").run_random_steps(60)
}
