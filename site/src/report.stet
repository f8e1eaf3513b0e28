// The pane that reports what the page did to the poems.
import icons { Icon }
import widgets/tabs
import ./desk
import ./rules/page_notes { page_notes }
import ./rules/spreads { spread_of }
import ./workspace
import ./wrap_list { CureAll, WrapList }

table Topic | label: Str     | all_clear: Str {
  wraps     | "Forced wraps" | "Nothing wraps. Every break is the poet’s own."
  pages     | "Page notes"   | "No stanza is split, and no poem needs a blank page before it."
}

live notes = page_notes(desk.book)

fn count_of(topic: Topic) -> Int {
  match topic {
    :wraps => wrap_list.wraps.size
    :pages => @notes.size
  }
}

pub view Report() {
  var topic = Topic.wraps

  <section class="report" aria-label="Report">
    <header>
      <tabs.Tabs
        id="report"
        class="topics"
        aria-label="Report on"
        items={Topic.all}
        selected={@topic}
        on.select={@topic = value}
      >
        view label(tab) { "{tab.label} " <span class="badge">{count_of(tab)}</span> }
      </tabs.Tabs>
      if @topic == :wraps { <CureAll/> }
    </header>
    <tabs.Panel id="report" class="findings">
      if count_of(@topic) == 0 {
        <p class="all-clear"><Icon name={icons.check}/>{@topic.all_clear}</p>
      } else if @topic == :wraps {
        <WrapList/>
      } else {
        <PageNotes/>
      }
    </tabs.Panel>
  </section>
}

fn show_page(folio: Int) {
  desk.turn_to(spread_of(folio))
  workspace.show(:pages)
}

view PageNotes() {
  <ul class="notes">
    // A page may have several notes.
    for at, note in @notes key at {
      <li>
        <button class="link" on.click={show_page(note.folio)}>"Page {note.folio}"</button>
        <span>{note.text}</span>
      </li>
    }
  </ul>
}
