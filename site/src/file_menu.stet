// Brings poems and books in from files, and saves a book as one.
import browser
import icons { Icon }
import json
import uploads
import widgets/dialog
import widgets/menus
import widgets/toasts
import ./desk
import ./rules/collection { Collection, Entry, read_collection }
import ./rules/line_breaks { with_plain_breaks }
import ./rules/unseen { shows_anything }
import ./sample { sample_collection }
import ./workspace

// Each file is one poem, which takes the file's name as its title.
action add_poems(files: List<File>) {
  queue if running

  menus.close_popover()
  workspace.show(:poems)
  for file in files {
    name = Files.name(file)
    if await Files.read_text(file) is some(text) {
      (title, _) = name.cut_last('.')
      desk.insert_entry(desk.collection.entries.size, :poem, title, with_plain_breaks(text))
    } else {
      toasts.show("{name} wasn’t added, since it isn’t plain UTF-8 text.", kind: :error)
    }
  }
}

fn save_book() {
  menus.close_popover()
  title = desk.collection.title.trim()
  name = if shows_anything(title) { title } else { "Untitled book" }
  Files.download(File([json.encode(desk.collection)], "{name}.json"))
}

action open_book(file: File) {
  queue if running

  menus.close_popover()
  if await Files.read_text(file) is some(text) and read_collection(text) is some(opened) {
    ask_to_replace(opened)
  } else {
    toasts.show("{Files.name(file)} isn’t a book that was saved from this page.", kind: :error)
  }
}

action ask_to_replace(replacement: Collection) {
  skip if running

  menus.close_popover()
  is_sure = await dialog.confirm(
    "Replace the open book?",
    detail: "This browser keeps one book at a time. To keep this one too, cancel and save a copy first.",
    accept: "Replace",
    is_destructive: true,
  )

  if is_sure { desk.replace_collection(replacement) }
}

pub view FileMenu() {
  <menus.Popover class="ghost" popup_label="File">
    view label() { <Icon name={icons.folder_open}/> "File" }
    <div class="choices">
      <uploads.FileButton class="ghost" accept=".txt,text/plain" on.files={add_poems(value)}>
        <Icon name={icons.file_plus}/>"Add poems from text files…"
      </uploads.FileButton>
      <button class="ghost" on.click={save_book()}>
        <Icon name={icons.download}/>"Save a copy of the book"
      </button>
      <uploads.FileButton
        class="ghost"
        accept=".json"
        multiple={false}
        on.files={for file in value { open_book(file) }}
      >
        <Icon name={icons.folder_open}/>"Open a saved book…"
      </uploads.FileButton>
      <button class="ghost" on.click={ask_to_replace(Collection { entries: [Entry { id: 1 }] })}>
        <Icon name={icons.book_plus}/>"Start an empty book"
      </button>
      <button class="ghost" on.click={ask_to_replace(sample_collection)}>
        <Icon name={icons.book_open}/>"Open the sample book"
      </button>
      <small class="muted">
        "Your work is kept in this browser as you type, and is sent nowhere."
      </small>
    </div>
  </menus.Popover>
}
