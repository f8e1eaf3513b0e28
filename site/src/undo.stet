// Saves each edit of an entry's text, and gives that text its own undo and redo. The browser's
// would go with the field.
import browser
import extra/undo { History }
import widgets/shortcuts
import ./desk
import ./rules/line_breaks { with_plain_breaks }

type Direction = back | forward

// The earlier and later texts of each entry, by its id.
var histories = Map<Int, History<Text>>()

pub fn forget(entry: Int) { _ = @histories.swap_remove(entry) }
pub fn forget_all() { @histories = Map() }

// Goes around a field that's tied to `text`. `on.edit` hears of each edit once it's saved, and
// `on.retrace` hears of each undo or redo, with the text that it replaced.
pub view Undoable(
  entry: Int,
  edit text: Text,
  children: view(),
  on.edit,
  on.retrace: Text,
  ...div,
) {
  var run = TypingRun {}

  fn hear_edit(input: TextEvent) {
    // The browser's menus use its own history, whose text is set aside for the entry's.
    match input.input_type {
      "historyUndo" => retrace(:back)
      "historyRedo" => retrace(:forward)
      else => save(input)
    }

    @run.is_typing = false
  }

  fn hear_key(press: KeyEvent) {
    match shortcuts.keys_of(press) else "" {
      "mod+z" => retrace(:back)
      "mod+shift+z" | "mod+y" => retrace(:forward)
      else => return
    }

    press.prevent_default()
  }

  fn save(input: TextEvent) {
    @text = with_plain_breaks(@text)

    // One edit of many rows is reported once for each.
    if desk.text_of(entry) == @text { return }
    rewrite(entry, @text, runs_on: @run.goes_on())
    @run.add(input)
    on.edit()
  }

  fn retrace(direction: Direction) {
    before = desk.text_of(entry) else return
    step(entry, direction)
    @text = desk.text_of(entry) else return
    @run.end()
    if @text != before { on.retrace(before) }
  }

  <div
    ...
    on.keydown={hear_key(event)}
    on.beforeinput={@run.expect_edit(event)}
    on.input={hear_edit(event)}
    on.compositionstart={@run.end()}
  >
    children()
  </div>
}

// Characters that are typed one after another are undone together. This says whether the coming
// edit is one of those, and where the last left the caret.
data TypingRun { is_typing: Bool = false, typed_to: (Int, Int)? = none }

fn TypingRun.expect_edit(edit self, input: TextEvent) {
  // An input method selects its unfinished word each time that it replaces it.
  is_composing = input.input_type == "insertCompositionText"
  @is_typing = is_composing or input.input_type == "insertText"
  if not is_composing and input.selection != @typed_to { @end() }
}

fn TypingRun.goes_on(self) -> Bool { @is_typing and @typed_to is not none }

fn TypingRun.add(edit self, input: TextEvent) {
  @typed_to = if @is_typing { input.selection } else { none }
}

fn TypingRun.end(edit self) { @typed_to = none }

// If it `runs_on` from the last change, the two are undone as one.
fn rewrite(entry: Int, text: Str, runs_on: Bool) {
  before = desk.swap_text(entry, text) else return
  if not runs_on {
    @histories.get_or_insert(entry, History<Text>.new()).record(before)
  }
}

fn step(entry: Int, direction: Direction) {
  // This mustn't erase another tab's change.
  desk.catch_up()
  var text = copy (desk.text_of(entry) else return)
  edit history = @histories.get(entry) else return
  has_step = match direction {
    :back => history.undo(edit text)
    :forward => history.redo(edit text)
  }

  if has_step { _ = desk.swap_text(entry, text) }
}
