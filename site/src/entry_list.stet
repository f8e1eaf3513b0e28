// The list of entries, where they're opened, added, removed and put in order.
import icons { Icon }
import extra/sortable { Sortable }
import widgets/toasts
import ./desk
import ./rules/collection { Form }
import ./rules/place { Place, title_source }

data Item { id: Int, form: Form, name: Text, folio: Int, is_open: Bool }

live entries = List.filled_by(desk.book.entries.size, at => Item {
  id: desk.book.entries[at].id,
  form: desk.book.entries[at].form(),
  name: desk.book.entries[at].name(),
  folio: desk.book.folios[at],
  is_open: at == desk.position,
})

live removal = "Remove this {(@entries.get(desk.position)?.form else Form.poem).name}"

fn add_entry(form: Form) {
  desk.insert_entry(desk.position + 1, form, "", "")
  Window.focus("title-field")
}

action remove_open_entry() {
  overlap if running

  at = desk.position
  entry = copy desk.collection.entries.get(at) else return
  name = desk.book.entries[at].name()
  desk.remove_entry(entry.id)
  if await toasts.show_with_button("Removed {name}.", "Undo", duration: 20s) {
    desk.insert_entry(at, entry.form, entry.title, entry.text)
  }
}

pub view EntryList() {
  task keep_in_sight {
    restart on desk.position

    if @entries.get(desk.position) is some(entry) { Window.scroll_into_view("entry-{entry.id}") }
  }

  <section class="entry-list" aria-label="Contents">
    <Sortable
      class="entries"
      items={@entries}
      id={entry => entry.id}
      name={entry => entry.name}
      label="Poems in order"
      on.move={desk.reorder(value)}
    >
      view row(entry) {
        <button
          id="entry-{entry.id}"
          class="plain entry form-{entry.form.name}"
          aria-current={if entry.is_open { "true" } else { "false" }}
          on.click={desk.move_to(Place { entry: entry.id, source: title_source })}
        >
          if entry.form != :poem { <small class="form muted">{entry.form.label}</small> }
          <span class="name">{entry.name}</span>
          <span class="muted number">{entry.folio}</span>
        </button>
      }
    </Sortable>
    <footer>
      for form in Form.all {
        <button class="small" on.click={add_entry(form)}>"New {form.name}"</button>
      }
      <button
        class="ghost icon small"
        aria-label={@removal}
        data-tip={@removal}
        disabled={@entries.is_empty()}
        on.click={remove_open_entry()}
      >
        <Icon name={icons.trash_2}/>
      </button>
    </footer>
  </section>
}
