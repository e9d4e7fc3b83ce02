// The catalog as this browser keeps it, and the only way to change it.
import json
import storage
import ./history
import ./notices
import ./rescue { Rescue }
import ./rules/catalog { Catalog }
import ./rules/changes { Change, changed }
import ./rules/checks { Refusal, read_catalog }
import ./sample
import ./wording

const storage_key = "catalog"

pub const unreadable_refusal = Refusal {
  message: "Nothing can be changed while the saved catalog can't be read.",
}

// After another tab has saved, an Undo here would erase its work.
live saved = storage.slot(
  storage_key,
  sample.catalog(),
  from_text: read_saved,
  area: :unsent,
  shows_notice: false,
  on.outside_change: history.clear(),
)

pub live catalog = @saved.value
pub live is_unreadable = @saved.is_unreadable
pub live has_unsaved_changes = @saved.has_failed
pub live rescue = Rescue { storage_key, is_unreadable: @is_unreadable }

// A tab that was already open goes on showing the last catalog that it could read.
pub live is_stand_in = @is_unreadable and @saved.found is none

fn read_saved(text: Str) -> Catalog? {
  read_catalog(text) catch _ { return none }
}

// The catalog as the change would leave it, or none if that would be refused.
pub fn preview(change: Change) -> Catalog? {
  changed(@catalog, change) catch _ { return none }
}

// Makes the change and says `done`, or fails with a Refusal and changes nothing.
pub fn apply(change: Change, done: Str) {
  // What can't be read may be the editor's only copy. So it only gives way to a whole catalog, and
  // only if the page knew in time to warn them.
  may_discard = @is_unreadable and change is :replace_all(_)
  catch_up()
  if not @is_unreadable {
    before = @saved.change(it => replace(edit it, changed(it, change)))
    if before != @catalog { history.record(before, wording.change_name(change)) }
  } else if may_discard {
    @rescue.save_over(json.encode(changed(@catalog, change)))
    @saved.read_again()
    history.clear()
  } else {
    fail unreadable_refusal
  }

  notices.announce(done, @has_unsaved_changes)
}

// A tab that was asleep may not have heard of another's save.
pub fn catch_up() {
  known = copy @saved.found
  @saved.read_again()
  if @saved.found != known { history.clear() }
}

// Goes to a catalog from the history. The claim in app.stet keeps this for Undo and Redo.
pub fn restore(version: Catalog, done: Str) {
  @saved.set(version)
  notices.announce(done, @has_unsaved_changes, unsaved: "{done}. {notices.not_saved}")
}
