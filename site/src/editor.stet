// The fields in which an entry is typed.
import browser
import icons { Icon }
import extra/code_view
import ./caret
import ./desk
import ./enter_and_paste { open_row, paste_plainly }
import ./rules/collection { Entry, Form }
import ./rules/place { Place, title_source }
import ./rules/verse { is_counted, page_mark }
import ./undo { Undoable }

pub view Editor() {
  entry = desk.collection.entries.get(desk.position)

  <section class="editor" aria-label={(entry?.form else Form.poem).label}>
    if entry is some(open) {
      <EntryFields key={(open.id, desk.revision)} entry={open}/>
      <Legend form={open.form}/>
    } else {
      <p class="empty">"This book has no poems yet. Choose “New poem” to begin."</p>
    }
  </section>
}

view EntryFields(entry: Entry) {
  var text = entry.text

  <TitleField entry={entry}/>
  <Undoable
    class={if entry.form == :poem { "manuscript" } else { "running-text" }}
    entry={entry.id}
    text={edit @text}
    on.mount={document.on_selectionchange(_ => caret.hear_selection(entry))}
    on.edit={caret.follow(entry)}
    on.retrace={caret.show_change(entry, value, @text)}
  >
    if entry.form == :poem {
      <VerseField text={edit @text}/>
    } else {
      <RunningField form={entry.form} text={edit @text}/>
    }
  </Undoable>
}

view TitleField(entry: Entry) {
  <input
    id="title-field"
    class="title-field"
    aria-label="{entry.form.label} title"
    placeholder="Title, if it has one"
    autocomplete="off"
    value={entry.title}
    on.input={desk.retitle_entry(entry.id, value)}
    on.focus={desk.move_to(Place { entry: entry.id, source: title_source })}
  />
}

view VerseField(edit text: Text) {
  <Gutter/>

  // A phone mustn't correct the poet's spelling or capitals.
  <code_view.CodeField
    id="text-field"
    aria-label="Verse"
    placeholder="Type or paste the poem here."
    autocapitalize="off"
    line_numbers={false}
    value={edit @text}
    on.keydown={open_row(event, :poem)}
    on.paste={paste_plainly(event)}
  />
}

// Prose and a part's epigraph have a plain text area, since the code field doesn't wrap its rows.
view RunningField(form: Form, edit text: Text) {
  <RowEnds text={@text}/>
  <textarea
    id="text-field"
    aria-label={if form == :part { "Epigraph" } else { "Paragraphs" }}
    placeholder={
      if form == :part { "An epigraph, if it has one." } else { "Type or paste the prose here." }
    }
    autocapitalize="off"
    value={edit @text}
    on.keydown={open_row(event, form)}
    on.paste={paste_plainly(event)}
  ></textarea>
}

// An unseen copy of the text lies under its field, so that the end of a row can be scrolled to.
view RowEnds(text: Str) {
  <div class="row-ends" aria-hidden="true">
    for at, row in text.split('\n').list() key at {
      <div>{row}<span id="row-{at + 1}"></span></div>
    }
  </div>
}

// These are the poet's line numbers, as in the book, and not a count of the editor's rows.
view Gutter() {
  poem = desk.book.entries.get(desk.position) else return

  <div class="gutter" aria-hidden="true">
    for line in poem.lines() if line.kind != :title key line.source {
      <span
        id="row-{line.source}"
        class.current={desk.place == Place { entry: poem.id, source: line.source }}
        class.wrapped={line.is_forced()}
        style.--row={line.source - 1}
      >
        if line.is_forced() { <Icon name={icons.corner_down_right}/> }
        if is_counted(line.kind, desk.book.design.counts_steps) { "{line.number}" }
      </span>
    }
  </div>
}

const verse_marks: List<(Text, Text)> = [
  ("blank row", "new stanza"),
  ("spaces", "indent"),
  ("> words", "step down"),
  ("*words*", "italics"),
  ("# words", "section"),
  ("~ words", "epigraph"),
  (page_mark, "page turn"),
]

fn marks_in(form: Form) -> List<(Text, Text)> {
  match form {
    :poem => verse_marks
    :part => [("*words*", "italics")]
    :prose => [("each row", "paragraph"), ("spaces", "indent"), ("*words*", "italics")]
  }
}

view Legend(form: Form) {
  <dl class="legend" aria-label="Marks">
    for (mark, meaning) in marks_in(form) key mark {
      <div><dt>{mark}</dt><dd>{meaning}</dd></div>
    }
  </dl>
}
