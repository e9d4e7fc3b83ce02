// The catalog as this browser keeps it, and the only way to change it.
import json
import storage
import widgets/toasts
import ./history
import ./rules/catalog { Catalog }
import ./rules/changes { Change, changed }
import ./rules/checks { Refusal, read_catalog }
import ./sample
import ./wording

const storage_key = "catalog"
const set_aside_key = "catalog.unread"
const not_saved = "That change couldn't be saved in this browser."

// After another tab has saved, an Undo here would erase its work.
live saved = storage.slot(
  storage_key,
  sample.catalog(),
  from_text: read_saved,
  area: :unsent,
  shows_notice: false,
  on.outside_change: history.clear(),
)

pub live catalog = @saved.value
pub live is_unreadable = @saved.is_unreadable
pub live has_unsaved_changes = @saved.has_failed

// A tab that was already open goes on showing the last catalog that it could read.
pub live is_stand_in = @is_unreadable and @saved.found is none

fn read_saved(text: Str) -> Catalog? {
  read_catalog(text) catch _ { return none }
}

// The saved text if it can't be read, or else the last one that couldn't be and was replaced.
pub fn unreadable_text() -> Text? {
  Storage.get(:unsent, if @is_unreadable { storage_key } else { set_aside_key })
}

// The catalog as the change would leave it, or none if that would be refused.
pub fn preview(change: Change) -> Catalog? {
  changed(@catalog, change) catch _ { return none }
}

// Makes the change and says `done`, or fails with a Refusal and changes nothing.
pub fn apply(change: Change, done: Str) {
  // What can't be read may be the editor's only copy. So it only gives way to a whole catalog, and
  // only if the page knew in time to warn them.
  may_discard = @is_unreadable and change is :replace_all(_)
  catch_up()
  if not @is_unreadable {
    before = @saved.change(it => replace(edit it, changed(it, change)))
    if before != @catalog { history.record(before, wording.change_name(change)) }
  } else if may_discard {
    save_over_unreadable(changed(@catalog, change))
  } else {
    fail Refusal { message: "Nothing can be changed while the saved catalog can't be read." }
  }

  announce(done)
}

// The slot won't do for this, since it doesn't save a catalog that's the same as the one it shows.
fn save_over_unreadable(other: Catalog) {
  text = unreadable_text()
  if not Storage.set(:unsent, storage_key, json.encode(other)) {
    fail Refusal { message: "This browser has no room for it, so nothing was replaced." }
  }

  // There may be no room for this copy, which is why the editor is told to download it first.
  _ = Storage.set(:unsent, set_aside_key, text)
  @saved.read_again()
  history.clear()
}

// The same as `apply`, for a change that has no form in which to show a refusal.
pub fn apply_or_tell(change: Change, done: Str) -> ignorable Bool {
  apply(change, done) catch refusal {
    toasts.show(refusal.message, kind: :error)
    return false
  }

  true
}

// A tab that was asleep may not have heard of another's save.
pub fn catch_up() {
  known = copy @saved.found
  @saved.read_again()
  if @saved.found != known { history.clear() }
}

// Goes to a catalog from the history. The claim in app.stet keeps this for Undo and Redo.
pub fn restore(version: Catalog, done: Str) {
  @saved.set(version)
  announce(done, unsaved: "{done}. {not_saved}")
}

// The frame has a lasting warning too, but that may be scrolled out of sight.
fn announce(done: Str, unsaved: Str = not_saved) {
  if @has_unsaved_changes {
    toasts.show(unsaved, kind: :error)
  } else {
    toasts.show(done, kind: :success)
  }
}
