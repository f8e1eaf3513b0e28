import json
import random
import test_tabs { BrowserTab, css, open_tab }
import ./helpers { listed_entries, open_poems }
import ./rules/typewriter { collection_of }

with test_tabs

const save = "Save it as a file"

fn warnings(tab: BrowserTab) -> Int { tab.count(css(".alert"), showing: "couldn’t be read") }

fn open_unreadable(text: Str) -> BrowserTab {
  tab = open_poems(["a"])
  tab.store(:unsent, "collection", text)
  tab.reload()
  tab
}

test "a book that can't be read is offered as a file until that's been saved" {
  whole = json.encode(collection_of(["“Rain,”  she said\n\tשלום 🌧\n\nand the rest of the poem"]))
  cut = whole.first_bytes(whole.size - 20)
  tab = open_unreadable(cut)
  expect warnings(tab) == 1 and listed_entries(tab).starts_with("To the Compositor")
  tab.press_in("Verse", "s")
  expect warnings(tab) == 1
  typed = tab.value("Verse")
  tab.reload()
  expect warnings(tab) == 1

  tab.click(save)
  expect tab.downloads().map(file => file.body) == [cut.bytes] and warnings(tab) == 0
  tab.reload()
  expect warnings(tab) == 0 and tab.value("Verse") == typed
}

test "a warning can be answered before any change, and the same damage later gets a new one" {
  tab = open_unreadable("[")
  tab.click(each(save, "Dismiss"))
  expect warnings(tab) == 0 and tab.stored(:unsent, "collection.dismissed") == "["
  tab.reload()
  expect warnings(tab) == 0 and listed_entries(tab).starts_with("To the Compositor")
  tab.store(:unsent, "collection", "[")
  tab.reload()
  expect warnings(tab) == 1
}

test "saving the file loses nothing that was typed while storage was full" {
  tab = open_unreadable("[")
  tab.set_storage_full(true)
  tab.type("Verse", "new")
  tab.click(save)
  expect tab.downloads()[0].text() == "[" and warnings(tab) == 0 and tab.value("Verse") == "new"
  tab.set_storage_full(false)
  tab.type("Poem title", "B")
  tab.reload()
  expect warnings(tab) == 0 and tab.value("Verse") == "new"
}

test "a book that's damaged while it's open stays open, and isn't called the sample" {
  tab = open_poems(["a"])
  is_heard = each(true, false)
  tab.store(:unsent, "collection", "[", is_heard: is_heard)
  if not is_heard { tab.type("Poem title", "B") }
  expect tab.is_visible("A book that was kept in this browser couldn’t be read.")
  tab.click(save)
  tab.reload()
  expect tab.downloads()[0].text() == "[" and warnings(tab) == 0 and tab.value("Verse") == "a"
}

test "dismissing doesn't overwrite a good book that this tab hasn't heard of" {
  tab = open_unreadable("[")
  tab.store(:unsent, "collection", json.encode(collection_of(["good"])), is_heard: false)
  tab.click("Dismiss")
  expect warnings(tab) == 0
  tab.reload()
  expect tab.value("Verse") == "good"
}

test "a text that an older page set aside is offered too, on a phone as well" {
  tab = open_poems(["a"])
  tab.store(:unsent, "collection.unread", "[")
  tab.resize(320, 700)
  tab.reload()
  expect not tab.overflows_horizontally(css("html"))
  tab.click(save)
  expect tab.downloads()[0].text() == "[" and warnings(tab) == 0
}

type Step = damage | write | reload | fill_storage | free_storage | save_file | dismiss

// Opening a tab takes seconds, so the steps are drawn as one long session.
test "each unread book has a warning in every tab, until it's saved or dismissed in one" {
  set_time_limit(300s)
  tabs = [open_poems(["a"]), open_tab("/")]
  var rng = random.new(1), waiting = List<Text>()
  for turn in 0..80 {
    tab = tabs[rng.below(2)]
    step = Step.all[rng.below(Step.all.size)]
    match step {
      :damage => {
        // What's damaged is a book that had been kept.
        tab.set_storage_full(false)
        tab.reload()
        tab.type("Poem title", "{turn}")
        waiting.push("[{turn}\r\n")
        tab.store(:unsent, "collection", "[{turn}\r\n", is_heard: rng.below(2) == 0)
        for it in tabs { it.reload() }
      }
      :write => tab.press_in("Poem title", "s")
      :reload => tab.reload()
      :fill_storage | :free_storage => tab.set_storage_full(step == :fill_storage)
      :save_file | :dismiss => {
        if waiting.is_empty() { continue }
        tab.click(
          css(".alert:first-of-type button", text: if step == :dismiss { "Dismiss" } else { save })
        )
        text = waiting.remove(0)
        if step == :save_file { expect tab.downloads().last()?.text() == text }
      }
    }

    expect (turn, tabs.map(warnings)) == (turn, [waiting.size, waiting.size])
  }
}
