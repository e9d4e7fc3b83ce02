// Steps that the page's tests share. Those that need a quote are in quote_steps.tests.
import json
import test_tabs { BrowserTab, css, open_tab, role, wait }
import ./rules/catalog { Catalog }

pub fn click_all(tab: BrowserTab, buttons: [Str]) {
  for button in buttons { tab.click(button) }
}

pub fn enter(tab: BrowserTab, field: Str, text: Str) {
  tab.type(field, text)
  tab.press("enter")
}

pub fn order_on(tab: BrowserTab) -> Text { tab.texts(css(".slip li b")).join(", ") }

pub fn total_on(tab: BrowserTab) -> Text { tab.texts(css(".total > *")).join(" ") }

// Gives the page its print styles, at the width of an A4 sheet inside its margins.
pub fn put_on_paper(tab: BrowserTab) {
  tab.resize(718, 1047)
  tab.set_printing(true)
}

pub fn add_to_batch(tab: BrowserTab, number: Str) { enter(tab, "Parts to discontinue", number) }

// The page hears of this as another tab's save, unless it was asleep and so `is_heard` is false.
pub fn store_catalog(tab: BrowserTab, catalog: Catalog, is_heard: Bool = true) {
  store_catalog_text(tab, json.encode(catalog), is_heard: is_heard)
}

pub fn store_catalog_text(tab: BrowserTab, text: Str, is_heard: Bool = true) {
  tab.store(:unsent, "catalog", text, is_heard: is_heard)
}

// Loads the page in a browser that already has this catalog.
pub fn open_with(catalog: Catalog, address: Str) -> BrowserTab {
  open_with_text(json.encode(catalog), address)
}

pub fn open_with_text(text: Str, address: Str) -> BrowserTab {
  tab = open_tab(address)
  store_catalog_text(tab, text)
  tab.reload()
  tab
}

pub fn saved_catalog(tab: BrowserTab) -> Text? { tab.stored(:unsent, "catalog") }

pub fn has_saved(tab: BrowserTab, catalog: Catalog) -> Bool {
  saved_catalog(tab) == json.encode(catalog)
}

// This is the only way to get the whole of the catalog that the tab has, saved or not.
pub fn download_catalog(tab: BrowserTab) -> Text {
  click_all(tab, ["Catalog file", "Download", "Close"])
  (tab.downloads().last() else panic("one was just made")).text()
}

// The File dialog has to be open.
pub fn choose_file(tab: BrowserTab, text: Str) {
  tab.add_file("other.json", "application/json", text.bytes)
  tab.type(css("input[type=file]"), "other.json")
}

pub fn paste_prices(tab: BrowserTab, rows: Str) {
  click_all(tab, ["Parts", "Paste prices"])
  tab.paste("Price list", rows)
}

pub fn apply_price(tab: BrowserTab, row: Str) {
  paste_prices(tab, row)
  tab.click("Apply to 1 part")
}

// The tab has to be under Parts.
pub fn rename_part(tab: BrowserTab, name: Str, number: Str = "12-0451") {
  tab.click("Edit {number}")
  tab.type("Name", name)
  tab.click("Save")
}

pub fn dismiss_notices(tab: BrowserTab) {
  wait(1m)
  if tab.is_visible("Dismiss") { tab.click("Dismiss") }
}

pub fn open_new_link(original: Str, kind: Str) -> BrowserTab {
  tab = open_tab("/links")
  start_link(tab, original, kind)
  tab
}

fn start_link(tab: BrowserTab, original: Str, kind: Str) {
  click_all(tab, ["Links", "Add a link"])
  fill_part(tab, "Old part", original)
  tab.click(role(:radio, kind))
}

// Tab closes the list of suggestions, which would cover the next field.
pub fn fill_part(tab: BrowserTab, field: Str, number: Str) {
  tab.type(role(:field, field), number)
  tab.press("tab")
}

// The numbers in the field of a batch or a manual.
pub fn chosen_parts(tab: BrowserTab) -> List<Text> {
  tab.texts(css(".multi-select .chip")).map(chip => Text(chip.cut(' ').0))
}

// Fills in the form for a set that leads back along the sample's one-way link between two cables.
pub fn start_cable_set(tab: BrowserTab) {
  start_link(tab, "52-7740", "Set")
  fill_part(tab, "Part 1", "52-7701")
  tab.type("Part 1 quantity", "2")
}
