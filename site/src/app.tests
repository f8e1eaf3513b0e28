import test_tabs { css, open_tab, role }
import ./helpers { listed_entries, open_pages, open_poems }
import ./rules/typewriter { long_line }

with test_tabs

test "a first visit opens the sample at its first poem" {
  tab = open_tab("/")
  expect open_pages(tab) == "Pages 4–5 of 11" and tab.value("Poem title") == "To the Compositor"
  expect listed_entries(tab).ends_with("Pied Beauty 6 Dover Beach 8 My Last Duchess 10")
  expect tab.is_visible("Forced wraps 4") and tab.is_visible("Page notes 2")
}

test "on a phone each part has a tab, and a wrap still leads to its line" {
  tab = open_poems(["{long_line}\nb"])
  tab.resize(390, 800)
  for name in ["Poems", "Design", "Pages", "Wraps"] {
    tab.click(role(:tab, name))
    expect not tab.overflows_horizontally(css("html"))
  }

  tab.click("A, line 1")
  tab.press("s")
  expect tab.value("Verse") == "{long_line}s\nb"
}

test "widening the window leaves a tab that only phones have" {
  tab = open_poems(["a"])
  tab.resize(390, 800)
  tab.click(role(:tab, "Pages"))
  tab.resize(1200, 800)
  expect tab.count(css(".spread")) == 1 and tab.value("Verse") == "a"
}

test "random use doesn't break the page" {
  set_time_limit(120s)
  open_tab("/").run_random_steps(60)
}
