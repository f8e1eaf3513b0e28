import test_tabs { becomes_true, css, open_tab }
import ./helpers { open_pages, open_poems, rows_on }
import ./rules/typewriter { long_line, stanzas_sized }

with test_tabs

// A character takes 2.54 mm and the margins 20, so the long line's 38 need 116.5 mm. With an indent
// of an em it needs 120.8, and the step's 33 characters need 103.8.
fn poems() -> List<Text> {
  ["a\n{long_line}\nthe quick brown fox jumps\n> over it", "{stanzas_sized([7])}  {long_line}\nend"]
}

test "every wrap is listed with its line, its page and its cure" {
  tab = open_poems(poems())
  expect tab.texts(css(".line-link")) == ["A, line 2", "A, line 3, step", "B, line 8"]
  expect tab.texts(css(".excerpt")) == ["…jumps over the dog", "over it", "…fox jumps over the dog"]
  expect tab.texts(css(".wraps td:nth-child(3)")) == ["4", "4", "7"]
  expect tab.texts(css(".wraps .cure")) == ["117 mm", "104 mm", "121 mm"]
  expect tab.texts(css(".report header .badge"))[0] == "3"
}

test "a wrap's link opens its poem and its page, with the caret on its line" {
  tab = open_poems(poems())
  tab.click("B, line 8")
  expect open_pages(tab) == "Pages 6–7 of 7" and tab.is_focused("Verse")
  tab.press("s")
  expect rows_on(tab, 7) == ["the quick brown fox jumps", "over the dogs", "end"]
}

// A title's characters take 3.175 mm.
test "a wrapped title is listed, and its link leads to the title's field" {
  tab = open_poems(["a"])
  tab.type("Poem title", long_line)
  tab.click("Verse")
  expect tab.texts(css(".wraps .cure")) == ["141 mm"]
  tab.click("{long_line}, title")
  expect tab.is_focused("Poem title")
}

test "a link scrolls the editor to a line far down" {
  tab = open_poems(["{stanzas_sized([90])}{long_line}"])
  tab.click("A, line 91")
  expect tab.bounding_box(css("#row-92")).overlaps(tab.bounding_box(css(".manuscript")))
}

test "a cure ends its own wrap and any smaller one, and can be undone" {
  tab = open_poems(poems())
  tab.click("Widen to 117 mm for A, line 2")
  expect tab.texts(css(".line-link")) == ["B, line 8"] and rows_on(tab, 4).has(long_line)
  tab.click("Undo")
  expect tab.count(css(".line-link")) == 3
}

test "undoing a cure doesn't resize a book that was opened since" {
  tab = open_poems(poems())
  tab.click("Widen to 117 mm for A, line 2")
  tab.click("File")
  tab.click("Open the sample book")
  tab.click("Replace")
  tab.click("Undo")
  expect tab.value("Book size") == "b_format"
}

type Meanwhile = verse | height | width | trim | other_tab

test "undoing a cure takes back only that, whatever was chosen since" {
  set_time_limit(120s)
  tab = open_poems(poems())
  tab.click("Widen to 117 mm for A, line 2")
  meanwhile = Meanwhile.all[each(0..Meanwhile.all.size)]
  match meanwhile {
    :verse => tab.type("Verse", long_line)
    :height | :width => {
      tab.click("Design")
      tab.type(if meanwhile == :height { "Height" } else { "Width" }, "105")
      tab.press("enter")
    }
    :trim => tab.type("Book size", "A format, 110 × 178 mm")
    :other_tab => open_tab("/").type("Book size", "A format, 110 × 178 mm")
  }

  tab.click("Undo")
  tab.click("Design")
  expect (tab.value("Width"), tab.value("Height")) == match meanwhile {
    :verse => ("97", "100")
    :height => ("97", "105")
    :width => ("105", "100")
    :trim | :other_tab => ("110", "178")
  }
}

test "one width cures them all" {
  tab = open_poems(poems())
  expect tab.attribute(css(".cure-all .cure"), "data-tip") == "Widen the page to 121 mm, or 4.77 in"
  tab.click("Widen to 121 mm for every line")
  expect tab.is_visible("Nothing wraps. Every break is the poet’s own.")
}

test "a word too long for any page is flagged, and its cure can't be chosen" {
  tab = open_poems(["o".repeat(200)])
  expect tab.is_visible("A word is squeezed to fit") and rows_on(tab, 4)[1] == "o".repeat(200)
  expect tab.texts(css("span.cure")) == ["528 mm"] and tab.count(css("button.cure")) == 0
}

test "the keyboard reaches each tip in the list, such as why a cure can't be chosen" {
  tab = open_poems(["{long_line}\n{"o".repeat(200)}"])
  expect tab.count(css(".report [data-tip]")) == 3
  expect tab.count(css(".report [data-tip]:not(button, [tabindex='0'])")) == 0
  tab.press_in("A, line 2", "tab")
  expect becomes_true(2s, () => tab.is_visible("That’s wider than any page here can be."))
}
