// Looks after a store's saved text when it can't be read, since that may be the only copy.
import browser
import ./rules/checks { Refusal }

// `storage_key` is where the store saves, and `is_unreadable` is whether it can read what's there.
pub data Rescue { storage_key: Text, is_unreadable: Bool }

// The saved text if it can't be read, or else the last one that couldn't be and was replaced.
pub fn Rescue.unreadable_text(self) -> Text? {
  Storage.get(:unsent, if @is_unreadable { @storage_key } else { @set_aside_key() })
}

pub fn Rescue.download(self) {
  if @unreadable_text() is some(text) {
    Files.download(File([text], "unreadable-{@storage_key}.json"))
  }
}

// Saves the replacement, and sets the old text aside. A slot won't do for this, since it doesn't
// save a value that's the same as the one it shows.
pub fn Rescue.save_over(self, replacement: Str) fails Refusal {
  text = @unreadable_text()
  if not Storage.set(:unsent, @storage_key, replacement) {
    fail Refusal { message: "This browser has no room for it, so nothing was replaced." }
  }

  // There may be no room for this copy, which is why the person is told to download it first.
  _ = Storage.set(:unsent, @set_aside_key(), text)
}

fn Rescue.set_aside_key(self) -> Text { "{@storage_key}.unread" }
