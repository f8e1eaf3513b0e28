import json
import test_tabs { BrowserTab, css, open_tab }
import ./helpers { contents, open_poems }
import ./rules/typewriter { collection_of }

with test_tabs

const save = "Save it as a file"

fn warnings(tab: BrowserTab) -> Int { tab.count(css(".alert"), showing: "couldn’t be read") }

fn open_unreadable(text: Str) -> BrowserTab {
  tab = open_poems(["a"])
  tab.store(:unsent, "collection", text)
  tab.reload()
  tab
}

test "a book that can't be read is offered as a file until that's been saved" {
  whole = json.encode(collection_of(["“Rain,”  she said\n\tשלום 🌧\n\nand the rest of the poem"]))
  cut = whole.first_bytes(whole.size - 20)
  tab = open_unreadable(cut)
  expect warnings(tab) == 1 and contents(tab).starts_with("To the Compositor")
  tab.press_in("Verse", "s")
  expect warnings(tab) == 1
  typed = tab.value("Verse")
  tab.reload()
  expect warnings(tab) == 1

  tab.click(save)
  expect tab.downloads().map(file => file.body) == [cut.bytes] and warnings(tab) == 0
  tab.reload()
  expect warnings(tab) == 0 and tab.value("Verse") == typed
}
