// The quotes as this browser keeps them, apart from the catalog, and the only way to change them.
import json
import storage
import ./history
import ./notices
import ./rescue { Rescue }
import ./rules/checks { Refusal }
import ./rules/guide { Guide }
import ./rules/rows { read_rows }
import ./rules/quote_book { Book, BookChange, changed_book, read_book }
import ./store

const storage_key = "quotes"

live saved =
  storage.slot(storage_key, Book(), from_text: read_book, area: :unsent, shows_notice: false)

pub live book = @saved.value
pub live is_unreadable = @saved.is_unreadable
pub live has_unsaved_changes = @saved.has_failed
pub live rescue = Rescue { storage_key, is_unreadable: @is_unreadable }

// Makes the change and says any `done`, or fails with a Refusal and changes nothing.
pub fn apply(id: Str, change: BookChange, done: Str = "") {
  // A tab that was asleep may not have heard of another's save.
  store.catch_up()
  @saved.read_again()
  if @is_unreadable {
    fail Refusal { message: "No quote can be changed while the saved quotes can't be read." }
  }

  // The catalog that's shown then isn't the real one, so its lists mustn't replace a line's own.
  if store.is_unreadable { fail store.unreadable_refusal }

  before = @saved.change(it => replace(edit it, changed_book(it, id, change)))
  if before != @book { history.note_quote_change() }
  notices.announce(done, @has_unsaved_changes)
}

pub fn save_rows(id: Str, model: Str, text: Str) {
  // Each row gets the way that's best in the newest catalog.
  store.catch_up()
  lines = read_rows(Guide(store.catalog, model), text)
  apply(id, :revise(:add(lines, model)), done: "Added {lines.size.with_noun("row", "rows")}")
}

// Saves the quotes that are shown, which are none in a new tab, over text that can't be read.
// Unlike the catalog, they have no file or sample that could take its place.
pub fn replace_unreadable() {
  // Another tab may have replaced it already, and gone on to make quotes.
  @saved.read_again()
  if not @is_unreadable { return }
  @rescue.save_over(json.encode(@book))
  @saved.read_again()
  history.note_quote_change()
}
