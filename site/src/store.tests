import json
import test_tabs { BrowserTab, css, open_tab, role, wait }
import ./rules/fixtures { catalog_of }
import ./rules/impact { without }
import ./steps { click_all }

with test_tabs

// It's sound JSON, but a link names a part that isn't there.
fn damaged() -> Text {
  json.encode(sample.catalog()).replace(`"part":"66-2310"`, `"part":"66-9999"`)
}

fn open_with(text: Str, address: Str = "/parts") -> BrowserTab {
  tab = open_tab(address)
  tab.store(:unsent, "catalog", text)
  tab.reload()
  tab
}

fn rename(tab: BrowserTab, name: Str, number: Str = "12-0451") {
  tab.click("Edit {number}")
  tab.type("Name", name)
  tab.click("Save")
}

test "an edit isn't saved over a catalog that can't be read, and the warning stays" {
  text = each(Text("\{"), damaged())
  tab = open_with(text)
  rename(tab, "Belt")
  expect tab.stored(:unsent, "catalog") == text
  expect tab.has_text(css("dialog .alert"), "can't be read")
  tab.reload()
  expect tab.has_text(css("main > .alert"), "can't be read, so this is the sample.")
}

test "nor is a batch" {
  tab = open_with(damaged(), "/discontinue")
  tab.click("Try it: a supplier closes")
  tab.click("Leave them without an answer")
  tab.click("Discontinue 3 parts")
  expect tab.stored(:unsent, "catalog") == damaged()
}

test "nor is anything from a tab that hasn't yet heard that it can't be read" {
  tab = open_tab("/parts")
  rename(tab, "Belt")
  rename(tab, "Drive belt")
  tab.click("Undo")
  tab.store(:unsent, "catalog", damaged(), is_heard: false)
  match each("Edit", "Replace", "Undo", "Redo") {
    "Edit" => rename(tab, "V-belt")
    "Replace" => click_all(tab, ["Catalog file", "Start empty", "Replace"])
    button => tab.click(button)
  }

  expect tab.stored(:unsent, "catalog") == damaged()
  expect tab.has_text(css("main > .alert"), "can't be read, so this is the last one that could be.")
}

test "a catalog that can't be read is downloaded as it is, and can be mended and opened" {
  tab = open_with(damaged())
  tab.click("Catalog file")
  expect tab.count(role(:button, "Download")) == 0
  tab.click("Download the one that can't be read")
  expect tab.downloads()[0].text() == damaged()
  tab.add_file("mended.json", "application/json", damaged().replace("66-9999", "66-2350").bytes)
  tab.type(css("input[type=file]"), "mended.json")
  tab.click("Replace")
  expect tab.count(css(".alert")) == 0
  tab.visit("/parts/33-1075?model=GT-12")
  expect tab.texts(css(".slip li b")) == ["1 × 66-2300", "1 × 66-2350"]
}

test "it's only replaced after a warning, and can still be downloaded then" {
  tab = open_with(damaged())
  tab.click("Catalog file")
  tab.click("Restore the sample")
  expect tab.has_text(css(".confirm"), "takes the place of the saved catalog that can't be read")
  tab.click("Cancel")
  expect tab.stored(:unsent, "catalog") == damaged()
  tab.click("Restore the sample")
  tab.click("Replace")
  expect tab.is_disabled("Undo")
  rename(tab, "Belt")
  expect tab.is_visible("Saved 12-0451")
  tab.reload()
  tab.click("Catalog file")
  tab.click("Download the one that can't be read")
  expect tab.downloads()[0].text() == damaged()
}

test "it's kept if there's no room for the catalog that would replace it" {
  tab = open_with(damaged())
  tab.set_storage_full(true)
  click_all(tab, ["Catalog file", "Restore the sample", "Replace"])
  expect tab.is_visible("This browser has no room for it, so nothing was replaced.")
  expect tab.stored(:unsent, "catalog") == damaged()
}

test "Undo doesn't erase a change that this tab hasn't heard of" {
  tab = open_tab("/parts")
  rename(tab, "Belt")
  elsewhere = json.encode(without(sample.catalog(), ["49-2210"]))
  tab.store(:unsent, "catalog", elsewhere, is_heard: false)
  if each(false, true) { rename(tab, "Belts", number: "12-0448") }

  tab.click("Undo")
  expect tab.stored(:unsent, "catalog") == elsewhere
  expect tab.is_disabled("Undo")
}

test "Undo goes back 50 changes, and no further" {
  set_time_limit(300s)
  tab = open_with(json.encode(catalog_of("A", [])))
  for count in 1..=51 { rename(tab, "Name {count}", number: "A") }
  for _ in 0..50 { tab.click("Undo") }
  expect tab.is_disabled("Undo") and tab.is_visible("Name 1")
}

test "a second change that can't be saved isn't passed over in silence" {
  tab = open_tab("/parts")
  tab.set_storage_full(true)
  rename(tab, "Belt")
  dismiss_notices(tab)
  rename(tab, "Drive belt")
  expect tab.is_visible("Drive belt") and tab.has_text(css("body"), "couldn't be saved")
}

fn dismiss_notices(tab: BrowserTab) {
  wait(1m)
  if tab.is_visible("Dismiss") { tab.click("Dismiss") }
}

// The dialog is the only place that gives the whole of the catalog that the tab has.
fn held(tab: BrowserTab) -> Catalog {
  click_all(tab, ["Catalog file", "Download", "Close"])
  read_catalog((tab.downloads().last() else panic("one was just made")).text())
}

fn take_step(tab: BrowserTab, step: Str) {
  match step {
    "Edit" => rename(tab, "Seal", number: "B")
    "Replace" => click_all(tab, ["Catalog file", "Start empty", "Replace"])
    "Other tab" => tab.store(:unsent, "catalog", json.encode(catalog_of("AB", [])))
    "Room" => tab.set_storage_full(false)
    button => if tab.is_enabled(button) { tab.click(button) }
  }
}

test "the page warns for just as long as it has changes that aren't saved" {
  set_time_limit(300s)
  tab = open_with(json.encode(catalog_of("A", [])))
  rename(tab, "Belt", number: "A")
  tab.set_storage_full(true)
  steps = each(
    "Edit, Edit, Room, Edit, Undo",
    "Edit, Undo, Undo, Redo, Room, Redo",
    "Undo, Replace, Undo, Room, Undo",
    "Edit, Room, Other tab, Edit",
  )
  for step in steps.split_text(", ") {
    take_step(tab, step)
    dismiss_notices(tab)
    is_saved = read_saved(tab.stored(:unsent, "catalog") else "") == held(tab)
    expect tab.has_text(css("body"), "couldn't be saved") == not is_saved
  }
}
