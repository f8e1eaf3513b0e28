// The list of poems, where they're opened, added, removed and put in order.
import icons { Icon }
import extra/sortable { Sortable }
import widgets/toasts
import ./desk
import ./rules/collection { Place }
import ./rules/verse { title_source }

data Item { id: Int, name: Text, folio: Int, is_open: Bool }

live entries = List.filled_by(desk.book.entries.size, at => Item {
  id: desk.book.entries[at].id,
  name: desk.book.entries[at].name(),
  folio: desk.book.folios[at],
  is_open: at == desk.position,
})

fn add_poem() {
  desk.insert_entry(desk.position + 1, :poem, "", "")
  Window.focus("poem-title")
}

action remove_open_poem() {
  overlap if running

  at = desk.position
  poem = copy desk.collection.entries.get(at) else return
  name = desk.book.entries[at].name()
  desk.remove_entry(poem.id)
  if await toasts.show_with_button("Removed {name}.", "Undo", duration: 20s) {
    desk.insert_entry(at, poem.form, poem.title, poem.text)
  }
}

pub view Contents() {
  task keep_in_sight {
    restart on desk.position

    if @entries.get(desk.position) is some(entry) { Window.scroll_into_view("entry-{entry.id}") }
  }

  <section class="contents" aria-label="Contents">
    <Sortable
      class="entries"
      items={@entries}
      id={entry => entry.id}
      name={entry => entry.name}
      label="Poems in order"
      on.move={desk.reorder(value)}
    >
      view row(entry) {
        <button
          id="entry-{entry.id}"
          class="plain entry"
          aria-current={if entry.is_open { "true" } else { "false" }}
          on.click={desk.move_to(Place { entry: entry.id, source: title_source })}
        >
          <span class="name">{entry.name}</span>
          <span class="muted number">{entry.folio}</span>
        </button>
      }
    </Sortable>
    <footer>
      <button class="small" on.click={add_poem()}><Icon name={icons.plus}/>"New poem"</button>
      <button
        class="ghost icon small"
        aria-label="Remove this poem"
        data-tip="Remove this poem"
        disabled={@entries.is_empty()}
        on.click={remove_open_poem()}
      >
        <Icon name={icons.trash_2}/>
      </button>
    </footer>
  </section>
}
