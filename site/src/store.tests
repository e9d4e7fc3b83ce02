import json
import test_tabs { BrowserTab, css, open_tab, role }
import ./rules/fixtures { catalog_of }
import ./steps {
  choose_file, click_all, dismiss_notices, download_catalog, open_with, open_with_text, rename_part,
  saved_catalog, store_catalog, store_catalog_text,
}

with test_tabs

// It's sound JSON, but a link names a part that isn't there.
fn damaged() -> Text {
  json.encode(sample.catalog()).replace(`"part":"66-2310"`, `"part":"66-9999"`)
}

test "an edit isn't saved over a catalog that can't be read, and the warning stays" {
  text = each(Text("\{"), damaged())
  tab = open_with_text(text, "/parts")
  rename_part(tab, "Belt")
  expect saved_catalog(tab) == text
  expect tab.has_text(css("dialog .alert"), "can't be read")
  tab.reload()
  expect tab.has_text(css("main > .alert"), "can't be read, so this is the sample.")
}

test "a batch isn't saved over a catalog that can't be read" {
  tab = open_with_text(damaged(), "/discontinue")
  tab.click("Try it: a supplier closes")
  tab.click("Leave them without an answer")
  tab.click("Discontinue 3 parts")
  expect saved_catalog(tab) == damaged()
}

test "nothing is saved over a catalog that can't be read, even by a tab that hasn't heard" {
  tab = open_tab("/parts")
  rename_part(tab, "Belt")
  rename_part(tab, "Drive belt")
  tab.click("Undo")
  store_catalog_text(tab, damaged(), is_heard: false)
  match each("Edit", "Replace", "Undo", "Redo") {
    "Edit" => rename_part(tab, "V-belt")
    "Replace" => click_all(tab, ["Catalog file", "Start empty", "Replace"])
    button => tab.click(button)
  }

  expect saved_catalog(tab) == damaged()
  expect tab.has_text(css("main > .alert"), "can't be read, so this is the last one that could be.")
}

test "a catalog that can't be read is downloaded as it is, and can be mended and opened" {
  tab = open_with_text(damaged(), "/parts")
  tab.click("Catalog file")
  expect tab.count(role(:button, "Download")) == 0
  tab.click("Download the one that can't be read")
  expect tab.downloads()[0].text() == damaged()
  choose_file(tab, damaged().replace("66-9999", "66-2350"))
  tab.click("Replace")
  expect tab.count(css(".alert")) == 0
  tab.visit("/parts/33-1075?model=GT-12")
  expect tab.texts(css(".slip li b")) == ["1 × 66-2300", "1 × 66-2350"]
}

test "an unreadable catalog is only replaced after a warning, and can still be downloaded then" {
  tab = open_with_text(damaged(), "/parts")
  tab.click("Catalog file")
  tab.click("Restore the sample")
  expect tab.has_text(css(".confirm"), "takes the place of the saved catalog that can't be read")
  tab.click("Cancel")
  expect saved_catalog(tab) == damaged()
  tab.click("Restore the sample")
  tab.click("Replace")
  expect tab.is_disabled("Undo")
  rename_part(tab, "Belt")
  expect tab.is_visible("Saved 12-0451")
  tab.reload()
  tab.click("Catalog file")
  tab.click("Download the one that can't be read")
  expect tab.downloads()[0].text() == damaged()
}

test "an unreadable catalog is kept if there's no room for the one that would replace it" {
  tab = open_with_text(damaged(), "/parts")
  tab.set_storage_full(true)
  click_all(tab, ["Catalog file", "Restore the sample", "Replace"])
  expect tab.is_visible("This browser has no room for it, so nothing was replaced.")
  expect saved_catalog(tab) == damaged()
}

test "a second change that can't be saved isn't passed over in silence" {
  tab = open_tab("/parts")
  tab.set_storage_full(true)
  rename_part(tab, "Belt")
  dismiss_notices(tab)
  rename_part(tab, "Drive belt")
  expect tab.is_visible("Drive belt") and tab.has_text(css("body"), "couldn't be saved")
}

fn take_step(tab: BrowserTab, step: Str) {
  match step {
    "Edit" => rename_part(tab, "Seal", number: "B")
    "Replace" => click_all(tab, ["Catalog file", "Start empty", "Replace"])
    "Other tab" => store_catalog(tab, catalog_of("AB", []))
    "Room" => tab.set_storage_full(false)
    button => if tab.is_enabled(button) { tab.click(button) }
  }
}

test "the page warns for just as long as it has changes that aren't saved" {
  set_time_limit(300s)
  tab = open_with(catalog_of("A", []), "/parts")
  rename_part(tab, "Belt", number: "A")
  tab.set_storage_full(true)
  steps = each(
    "Edit, Edit, Room, Edit, Undo",
    "Edit, Undo, Undo, Redo, Room, Redo",
    "Undo, Replace, Undo, Room, Undo",
    "Edit, Room, Other tab, Edit",
  )
  for step in steps.split_text(", ") {
    take_step(tab, step)
    dismiss_notices(tab)
    is_saved = read_saved(saved_catalog(tab) else "") == read_catalog(download_catalog(tab))
    expect tab.has_text(css("body"), "couldn't be saved") == not is_saved
  }
}
