// How the page says what became of a change, to the catalog or to a quote.
import widgets/toasts
import ./rules/checks { Refusal }

pub const not_saved = "That change couldn't be saved in this browser."

// Says `done`, if that's not empty. A failed save is always told, since the frame's lasting warning
// may be scrolled out of sight.
pub fn announce(done: Str, has_failed: Bool, unsaved: Str = not_saved) {
  if has_failed {
    toasts.show(unsaved, kind: :error)
  } else if not done.is_empty() {
    toasts.show(done, kind: :success)
  }
}

// For a change that has no form in which to show a refusal. Returns whether it was made.
pub fn try_or_tell(make_change: fn() fails Refusal) -> ignorable Bool {
  make_change() catch refusal {
    toasts.show(refusal.message, kind: :error)
    return false
  }

  true
}
