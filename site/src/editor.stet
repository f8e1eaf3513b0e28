// The fields in which a poem is typed.
import browser
import icons { Icon }
import extra/code_view
import ./desk
import ./rules/collection { Entry, Place }
import ./rules/verse { is_counted, title_source, with_plain_breaks }

pub view Editor() {
  <section class="editor" aria-label="Poem">
    if desk.collection.entries.get(desk.position) is some(poem) {
      <PoemFields key={(poem.id, desk.revision)} poem={poem}/>
      <Legend/>
    } else {
      <p class="empty">"This book has no poems yet. Choose “New poem” to begin."</p>
    }
  </section>
}

view PoemFields(poem: Entry) {
  var text = poem.text

  fn save() {
    @text = with_plain_breaks(@text)
    desk.rewrite_entry(poem.id, @text)
    follow_caret()
  }

  fn follow_caret() {
    if caret_row() is some(source) { desk.move_to(Place { entry: poem.id, source }) }
  }

  <input
    id="poem-title"
    class="poem-title"
    aria-label="Poem title"
    placeholder="Title, if it has one"
    autocomplete="off"
    value={poem.title}
    on.input={desk.retitle_entry(poem.id, value)}
    on.focus={desk.move_to(Place { entry: poem.id, source: title_source })}
  />
  <div class="manuscript" on.mount={document.on_selectionchange(_ => follow_caret())}>
    <Gutter/>
    // A phone mustn't correct the poet's spelling or capitals.
    <code_view.CodeField
      id="verse"
      aria-label="Verse"
      placeholder="Type or paste the poem here."
      autocapitalize="off"
      line_numbers={false}
      value={edit @text}
      on.input={save()}
      on.paste={paste_plainly(event)}
    />
  </div>
}

// Mending the breaks afterward would spoil the browser's undo, so they're mended on the way in.
pub fn paste_plainly(paste: TextEvent) {
  plain = with_plain_breaks(paste.text)

  // The field takes care of Windows line endings itself.
  if plain == paste.text.replace("\r\n", "\n") { return }
  if document.exec_command(:insert_text, plain) { paste.prevent_default() }
}

// Gives none unless the verse has the focus.
fn caret_row() -> Int? {
  field = try document.active_element?.as<HTMLTextAreaElement>()
  String.slice(field.value, 0, field.selection_start).count("\n") + 1
}

// These are the poet's line numbers, as in the book, and not a count of the editor's rows.
view Gutter() {
  poem = desk.book.entries.get(desk.position) else return

  <div class="gutter" aria-hidden="true">
    for line in poem.lines() if line.kind != :title key line.source {
      <span
        id="row-{line.source}"
        class.current={desk.place == Place { entry: poem.id, source: line.source }}
        class.wrapped={line.is_forced()}
        style.--row={line.source - 1}
      >
        if line.is_forced() { <Icon name={icons.corner_down_right}/> }
        if is_counted(line.kind, desk.book.design.counts_steps) { "{line.number}" }
      </span>
    }
  </div>
}

const marks = [
  ("blank row", "new stanza"),
  ("spaces", "indent"),
  ("> words", "step down"),
  ("*words*", "italics"),
  ("# words", "section"),
  ("~ words", "epigraph"),
]

view Legend() {
  <dl class="legend" aria-label="Marks">
    for (mark, meaning) in marks key mark {
      <div><dt>{mark}</dt><dd>{meaning}</dd></div>
    }
  </dl>
}
