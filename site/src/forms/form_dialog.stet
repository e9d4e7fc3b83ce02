// The dialog that the forms for parts, machines and links share.
import widgets/dialog
import widgets/toasts
import ../rules/changes { Change }
import ../store

// `name` is what the notices call the entry, and any `warning` is shown once it's saved. A click
// outside doesn't close the dialog, since that would lose a form that's half filled in.
pub view FormDialog(
  title: Str,
  name: Str,
  save: Change,
  delete: Change?,
  warning: Str = "",
  on.close,
  children: view(),
) {
  // A refusal is only shown while the form still says what it did then.
  var refused: (Change, Text)? = none

  fn attempt(change: Change, done: Str) {
    store.apply(change, done) catch refusal {
      @refused = (save, refusal.message)
      return
    }

    if change == save and not warning.is_empty() {
      toasts.show(warning, kind: :warning, duration: 0s)
    }

    on.close()
  }

  <dialog.AlertDialog aria-label={title} class="form-dialog" on.close={on.close()}>
    <form on.submit={attempt(save, "Saved {name}")}>
      <h2>{title}</h2>
      children()
      if @refused is some((change, message)) and change == save {
        <p class="alert danger" role="alert">{message}</p>
      }
      <footer>
        if delete is some(removal) {
          <button
            type="button"
            class="ghost danger delete"
            on.click={attempt(removal, "Deleted {name}")}
          >
            "Delete"
          </button>
        }
        <button type="button" on.click={on.close()}>"Cancel"</button>
        <button class="primary">"Save"</button>
      </footer>
    </form>
  </dialog.AlertDialog>
}
