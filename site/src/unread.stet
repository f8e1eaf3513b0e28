// Offers each kept book that can't be read as a file, until the editor has saved or dismissed it.
import browser
import storage
import ./desk
import ./rules/collection { read_collection }
import ./sample { sample_collection }

// The slot moves such a text to this key at its next save, and any later ones to keys under it.
const aside_key = "{desk.key}.unread"
const dismissed_key = "{desk.key}.dismissed"

var texts = List<Text>()

live other_tabs = storage.watch(desk.key, on.outside_change: look_again())

// Any save may be the one that sets a text aside.
task follow_saves {
  restart on desk.collection, desk.is_unreadable

  look_again()
}

fn look_again() {
  var found = Set.of(aside_keys().filter_map(key => Storage.get(:unsent, key)))
  if desk.is_unreadable and Storage.get(:unsent, desk.key) is some(text) {
    // The slot may not have heard that another tab has since kept a good book.
    if read_collection(text) is none { found.add(text) }
  }

  @texts = found.keys()
}

fn aside_keys() -> List<Text> {
  Storage.keys(:unsent).filter(key => key.starts_with(aside_key))
}

fn save_file(text: Str) {
  Files.download(File([text], "Unread book.json"))
  dismiss(text)
}

fn dismiss(text: Str) {
  if Storage.get(:unsent, desk.key) == text { desk.keep_afresh() }
  for key in aside_keys() {
    if Storage.get(:unsent, key) == text { _ = Storage.set(:unsent, key, none) }
  }

  // A click can be a slip, and a download can be canceled, so the last one stays if there's room.
  _ = Storage.set(:unsent, dismissed_key, text)
  look_again()
}

pub view UnreadWarnings() {
  for at, text in @texts key at {
    <p class="alert warning" role="alert">
      <span>
        if desk.collection == sample_collection {
          "The book kept in this browser couldn’t be read, so this is the sample."
        } else {
          "A book that was kept in this browser couldn’t be read."
        }
      </span>
      <button class="small" on.click={save_file(text)}>"Save it as a file"</button>
      <button class="small ghost" on.click={dismiss(text)}>"Dismiss"</button>
    </p>
  }
}
