// The quotes as this browser keeps them, apart from the catalog, and the only way to change them.
import json
import storage
import widgets/toasts
import ./history
import ./rules/checks { Refusal }
import ./rules/guide { Guide }
import ./rules/rows { read_rows }
import ./rules/quote_book { Book, BookChange, changed_book, read_book }
import ./store

const storage_key = "quotes"
const set_aside_key = "quotes.unread"

live saved =
  storage.slot(storage_key, Book(), from_text: read_book, area: :unsent, shows_notice: false)

pub live book = @saved.value
pub live is_unreadable = @saved.is_unreadable
pub live has_unsaved_changes = @saved.has_failed

// Makes the change and says any `done`, or fails with a Refusal and changes nothing.
pub fn apply(id: Str, change: BookChange, done: Str = "") {
  // A tab that was asleep may not have heard of another's save.
  store.catch_up()
  @saved.read_again()
  if @is_unreadable {
    fail Refusal { message: "No quote can be changed while the saved quotes can't be read." }
  }

  // The catalog that's shown then isn't the real one, so its lists mustn't replace a line's own.
  if store.is_unreadable {
    fail Refusal { message: "Nothing can be changed while the saved catalog can't be read." }
  }

  before = @saved.change(it => replace(edit it, changed_book(it, id, change)))
  if before != @book { history.note_quote_change() }
  if @has_unsaved_changes {
    toasts.show("That change couldn't be saved in this browser.", kind: :error)
  } else if not done.is_empty() {
    toasts.show(done, kind: :success)
  }
}

// The same as `apply`, for a change that has no form in which to show a refusal.
pub fn apply_or_tell(id: Str, change: BookChange, done: Str = "") -> ignorable Bool {
  apply(id, change, done: done) catch refusal {
    toasts.show(refusal.message, kind: :error)
    return false
  }

  true
}

pub fn save_rows(id: Str, model: Str, text: Str) -> Bool {
  // Each row gets the way that's best in the newest catalog.
  store.catch_up()
  lines = read_rows(Guide(store.catalog, model), text)
  apply_or_tell(
    id,
    :revise(:add(lines, model)),
    done: "Added {lines.size.with_noun("row", "rows")}",
  )
}

// The saved text if it can't be read, or else the last one that couldn't be and was replaced.
pub fn unreadable_text() -> Text? {
  Storage.get(:unsent, if @is_unreadable { storage_key } else { set_aside_key })
}

// Saves the quotes that are shown, which are none in a new tab, over text that can't be read.
pub fn replace_unreadable() {
  // Another tab may have replaced it already, and gone on to make quotes.
  @saved.read_again()
  if not @is_unreadable { return }
  text = unreadable_text()
  if not Storage.set(:unsent, storage_key, json.encode(@book)) {
    toasts.show("This browser has no room for it, so nothing was replaced.", kind: :error)
    return
  }

  // There may be no room for this copy, which is why the person is told to download it first.
  _ = Storage.set(:unsent, set_aside_key, text)
  @saved.read_again()
  history.note_quote_change()
}
