import json
import random
import test_tabs { BrowserTab, css, open_tab }
import ./helpers { contents, open_poems }
import ./rules/typewriter { collection_of }

with test_tabs

const save = "Save it as a file"

fn warnings(tab: BrowserTab) -> Int { tab.count(css(".alert"), showing: "couldn’t be read") }

fn open_unreadable(text: Str) -> BrowserTab {
  tab = open_poems(["a"])
  tab.store(:unsent, "collection", text)
  tab.reload()
  tab
}

test "a book that can't be read is offered as a file until that's been saved" {
  whole = json.encode(collection_of(["“Rain,”  she said\n\tשלום 🌧\n\nand the rest of the poem"]))
  cut = whole.first_bytes(whole.size - 20)
  tab = open_unreadable(cut)
  expect warnings(tab) == 1 and contents(tab).starts_with("To the Compositor")
  tab.press_in("Verse", "s")
  expect warnings(tab) == 1
  typed = tab.value("Verse")
  tab.reload()
  expect warnings(tab) == 1

  tab.click(save)
  expect tab.downloads().map(file => file.body) == [cut.bytes] and warnings(tab) == 0
  tab.reload()
  expect warnings(tab) == 0 and tab.value("Verse") == typed
}

type Step = damage | write | reload | fill_storage | free_storage | save_file | dismiss

// Opening a tab takes seconds, so the steps are drawn as one long session.
test "each unread book has a warning in every tab, until it's saved or dismissed in one" {
  set_time_limit(120s)
  tabs = [open_poems(["a"]), open_tab("/")]
  var rng = random.new(1), waiting = List<Text>()
  for turn in 0..80 {
    tab = tabs[rng.below(2)]
    step = Step.all[rng.below(Step.all.size)]
    match step {
      :damage => {
        // What's damaged is a book that had been kept.
        tab.set_storage_full(false)
        tab.reload()
        tab.type("Poem title", "{turn}")
        waiting.push("[{turn}\r\n")
        tab.store(:unsent, "collection", "[{turn}\r\n", is_heard: rng.below(2) == 0)
        for it in tabs { it.reload() }
      }
      :write => tab.press_in("Poem title", "s")
      :reload => tab.reload()
      :fill_storage | :free_storage => tab.set_storage_full(step == :fill_storage)
      :save_file | :dismiss => {
        if waiting.is_empty() { continue }
        tab.click(
          css(".alert:first-of-type button", text: if step == :dismiss { "Dismiss" } else { save })
        )
        text = waiting.remove(0)
        if step == :save_file { expect tab.downloads().last()?.text() == text }
      }
    }

    expect (turn, tabs.map(warnings)) == (turn, [waiting.size, waiting.size])
  }
}
