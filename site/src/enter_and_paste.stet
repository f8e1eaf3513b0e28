// Takes Enter and pastes for a text area, where the browser's or the code field's would be wrong.
import browser
import widgets/shortcuts
import ./rules/collection { Form }
import ./rules/typing { Around, enter_into, paste_into }

// A field as it stood after a paste whose page break ended a row. What's put in next needs to know,
// since the text doesn't show it.
var page_end: Around? = none

// Gives none unless a text area has the focus.
pub fn around_selection() -> Around? {
  field = try document.active_element?.as<HTMLTextAreaElement>()
  text = field.value
  Around {
    before: String.slice(text, 0, field.selection_start),
    after: String.slice(text, field.selection_end, field.text_length),
  }
}

pub fn open_row(press: KeyEvent, form: Form) {
  if (shortcuts.keys_of(press) else "") is not "enter" | "shift+enter" { return }
  around = around_selection() else return
  added = enter_into(around, keeps_indent: form == :poem, follows_page: @page_end == around)
  @page_end = none

  // The code field's own Enter would indent after a bracket.
  if form != :poem and added == "\n" { return }
  if document.exec_command(:insert_text, added) { press.prevent_default() }
}

// Mending the breaks afterward would move the caret, so they're mended on the way in.
pub fn paste_plainly(input: TextEvent) {
  around = around_selection() else return
  paste = paste_into(around, input.text, follows_page: @page_end == around)
  @page_end = if paste.ends_page {
    Around { ..around, before: around.before + paste.text }
  } else {
    none
  }

  // The field takes care of Windows line endings itself.
  if paste.text == input.text.replace("\r\n", "\n") { return }
  if document.exec_command(:insert_text, paste.text) { input.prevent_default() }
}
