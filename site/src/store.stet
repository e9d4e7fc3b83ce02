// The catalog as this browser keeps it, and the only way to change it.
import router
import storage
import extra/undo
import widgets/toasts
import ./rules/catalog { Catalog }
import ./rules/changes { Change, changed }
import ./rules/checks { read_catalog }
import ./rules/links { PartNumber }
import ./sample

var history = undo.History<Catalog>.new(max_steps: 50)

// After another tab has saved, an Undo here would erase its work.
live saved = storage.slot(
  "catalog",
  sample.catalog(),
  from_text: read_saved,
  area: :unsent,
  on.outside_change: @history.clear(),
)

pub live catalog = @saved.value
pub live is_unreadable = @saved.is_unreadable
pub live can_undo = @history.can_undo()
pub live can_redo = @history.can_redo()

var picked = List<PartNumber>()

// The parts that an editor is thinking of discontinuing.
pub live batch = @picked.filter(number => @catalog.is_on_sale(number))

fn read_saved(text: Str) -> Catalog? {
  read_catalog(text) catch _ { return none }
}

// For a screen that always shows some machine, whatever its address says.
pub fn model_or_first(code: Str) -> Text {
  if @catalog.models.has(code) { code } else { @catalog.models.keys().first() else "" }
}

// The catalog as the change would leave it, or none if that would be refused.
pub fn preview(change: Change) -> Catalog? {
  changed(@catalog, change) catch _ { return none }
}

// Makes the change and says `done`, or fails with a Refusal and changes nothing.
pub fn apply(change: Change, done: Str) {
  before = @saved.change(it => replace(edit it, changed(it, change)))
  if before != @catalog { @history.record(before) }
  announce(done)
}

// The same, for a change that has no form in which to show a refusal.
pub fn apply_or_tell(change: Change, done: Str) -> ignorable Bool {
  apply(change, done) catch refusal {
    toasts.show(refusal.message, kind: :error)
    return false
  }

  true
}

pub fn step_back() {
  var value = copy @catalog
  if @history.undo(edit value) { restore(value, "Undid the last change") }
}

pub fn step_forward() {
  var value = copy @catalog
  if @history.redo(edit value) { restore(value, "Made the change again") }
}

fn restore(version: Catalog, done: Str) {
  @saved.set(version)
  announce(done)
}

// If the save has failed, the slot shows a notice of its own.
fn announce(done: Str) {
  if not @saved.has_failed { toasts.show(done, kind: :success) }
}

pub fn set_batch(numbers: [PartNumber]) { @picked = numbers }

// Adds to the batch, so that one can be gathered over several searches, and shows what it would do.
pub fn review_batch(numbers: [PartNumber]) {
  set_batch(@batch + numbers.filter(number => not @batch.has(number)))
  router.push("/discontinue")
}
