// Undo and Redo, which only ever change the catalog.
import widgets/dialog
import widgets/toasts
import ./history
import ./store

pub live can_undo = history.has_earlier and not store.is_unreadable
pub live can_redo = history.has_later and not store.is_unreadable

pub action step_back() {
  skip if running

  store.catch_up()
  if @can_undo and history.is_quote_latest {
    question = "Undo {history.made_by}?"
    detail = "Your latest change was to a quote. Undo won't touch the quote, and would take back this change to the catalog."
    if not await dialog.confirm(question, detail: detail, accept: "Undo it") { return }
    store.catch_up()
    if not @can_undo {
      toasts.show(
        "The catalog has just been changed in another tab, so nothing was undone.",
        kind: :error,
      )
    }
  }

  done = "Undid {history.made_by}"
  if @can_undo and history.go_back(store.catalog) is some(earlier) { store.restore(earlier, done) }
}

pub fn step_forward() {
  store.catch_up()
  if @can_redo and history.go_forward(store.catalog) is some(later) {
    store.restore(later, "Redid {history.made_by}")
  }
}
