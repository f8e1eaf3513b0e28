// The fields in which an entry is typed.
import browser
import icons { Icon }
import extra/code_view
import widgets/shortcuts
import ./caret
import ./desk { Direction }
import ./enter_and_paste { open_row, paste_plainly }
import ./rules/collection { Entry, Form }
import ./rules/line_breaks { with_plain_breaks }
import ./rules/place { Place, title_source }
import ./rules/verse { is_counted, page_mark }

pub view Editor() {
  entry = desk.collection.entries.get(desk.position)

  <section class="editor" aria-label={(entry?.form else Form.poem).label}>
    if entry is some(open) {
      <EntryFields key={(open.id, desk.revision)} entry={open}/>
      <Legend form={open.form}/>
    } else {
      <p class="empty">"This book has no poems yet. Choose “New poem” to begin."</p>
    }
  </section>
}

view EntryFields(entry: Entry) {
  var text = entry.text

  // Characters that are typed one after another are undone together. These say whether the coming
  // edit is one of those, and where the last left the caret.
  var is_typing = false
  var typed_to: (Int, Int)? = none

  fn expect_edit(input: TextEvent) {
    // An input method selects its unfinished word each time that it replaces it.
    is_composing = input.input_type == "insertCompositionText"
    @is_typing = is_composing or input.input_type == "insertText"
    if not is_composing and input.selection != @typed_to { @typed_to = none }
  }

  fn hear_edit(input: TextEvent) {
    // The browser's menus use its own history, whose text is set aside for the entry's.
    match input.input_type {
      "historyUndo" => retrace(:undo)
      "historyRedo" => retrace(:redo)
      else => save(input)
    }

    @is_typing = false
  }

  fn save(input: TextEvent) {
    @text = with_plain_breaks(@text)

    // One edit of many rows is reported once for each.
    if desk.text_of(entry.id) == @text { return }
    desk.rewrite_entry(entry.id, @text, runs_on: @is_typing and @typed_to is not none)
    @typed_to = if @is_typing { input.selection } else { none }
    caret.follow(entry)
  }

  fn hear_key(press: KeyEvent) {
    match shortcuts.keys_of(press) else "" {
      "mod+z" => retrace(:undo)
      "mod+shift+z" | "mod+y" => retrace(:redo)
      else => return
    }

    press.prevent_default()
  }

  fn retrace(direction: Direction) {
    before = desk.text_of(entry.id) else return
    desk.retrace(entry.id, direction)
    (@text, @typed_to) = (desk.text_of(entry.id) else return, none)
    if @text != before { caret.show_change(entry, before, @text) }
  }

  <input
    id="title-field"
    class="title-field"
    aria-label="{entry.form.label} title"
    placeholder="Title, if it has one"
    autocomplete="off"
    value={entry.title}
    on.input={desk.retitle_entry(entry.id, value)}
    on.focus={desk.move_to(Place { entry: entry.id, source: title_source })}
  />
  <div
    class={if entry.form == :poem { "manuscript" } else { "running-text" }}
    on.mount={document.on_selectionchange(_ => caret.hear_selection(entry))}
    on.keydown={hear_key(event)}
    on.beforeinput={expect_edit(event)}
    on.compositionstart={@typed_to = none}
  >
    if entry.form == :poem {
      <Gutter/>
      // A phone mustn't correct the poet's spelling or capitals.
      <code_view.CodeField
        id="text-field"
        aria-label="Verse"
        placeholder="Type or paste the poem here."
        autocapitalize="off"
        line_numbers={false}
        value={edit @text}
        on.keydown={open_row(event, entry.form)}
        on.input={hear_edit(event)}
        on.paste={paste_plainly(event)}
      />
    } else {
      <RowEnds text={@text}/>
      <textarea
        id="text-field"
        aria-label={if entry.form == :part { "Epigraph" } else { "Paragraphs" }}
        placeholder={
          if entry.form == :part {
            "An epigraph, if it has one."
          } else {
            "Type or paste the prose here."
          }
        }
        autocapitalize="off"
        value={edit @text}
        on.keydown={open_row(event, entry.form)}
        on.input={hear_edit(event)}
        on.paste={paste_plainly(event)}
      ></textarea>
    }
  </div>
}

// An unseen copy of the text lies under its field, so that the end of a row can be scrolled to.
view RowEnds(text: Str) {
  <div class="row-ends" aria-hidden="true">
    for at, row in text.split('\n').list() key at {
      <div>{row}<span id="row-{at + 1}"></span></div>
    }
  </div>
}

// These are the poet's line numbers, as in the book, and not a count of the editor's rows.
view Gutter() {
  poem = desk.book.entries.get(desk.position) else return

  <div class="gutter" aria-hidden="true">
    for line in poem.lines() if line.kind != :title key line.source {
      <span
        id="row-{line.source}"
        class.current={desk.place == Place { entry: poem.id, source: line.source }}
        class.wrapped={line.is_forced()}
        style.--row={line.source - 1}
      >
        if line.is_forced() { <Icon name={icons.corner_down_right}/> }
        if is_counted(line.kind, desk.book.design.counts_steps) { "{line.number}" }
      </span>
    }
  </div>
}

const verse_marks: List<(Text, Text)> = [
  ("blank row", "new stanza"),
  ("spaces", "indent"),
  ("> words", "step down"),
  ("*words*", "italics"),
  ("# words", "section"),
  ("~ words", "epigraph"),
  (page_mark, "page turn"),
]

fn marks_in(form: Form) -> List<(Text, Text)> {
  match form {
    :poem => verse_marks
    :part => [("*words*", "italics")]
    :prose => [("each row", "paragraph"), ("spaces", "indent"), ("*words*", "italics")]
  }
}

view Legend(form: Form) {
  <dl class="legend" aria-label="Marks">
    for (mark, meaning) in marks_in(form) key mark {
      <div><dt>{mark}</dt><dd>{meaning}</dd></div>
    }
  </dl>
}
