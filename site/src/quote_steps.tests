// Steps that the tests of quotes share.
import test_tabs { BrowserTab, css, open_tab }
import ./steps { click_all }

pub fn start_quote(tab: BrowserTab, name: Str, machine: Str) {
  tab.click("Quotes")
  tab.click("New quote")
  tab.type("Name", name)
  tab.type("Machine", machine)
  tab.click("Create")
}

pub fn open_quote(machine: Str = "GT-12") -> BrowserTab {
  tab = open_tab("/quotes")
  start_quote(tab, "Deck rebuild", machine)
  tab
}

pub fn add_rows(tab: BrowserTab, rows: Str) {
  tab.type("Numbers to add", rows)
  tab.click("Add")
}

// Four lines for the GT-12, which come to $368.50. The first needs an adapter.
pub fn open_deck() -> BrowserTab {
  tab = open_quote()
  add_rows(tab, "3 x 41-2207\n45-0310\n120448\n2 × 90-0820")
  tab
}

// Four lines for the RM-30, of which only the blades can be supplied.
pub fn open_cables() -> BrowserTab {
  tab = open_quote(machine: "RM-30")
  add_rows(tab, "52-7740\n45-0312\n45-O312\n\n0 x 12-0451\n2 x 45 0312")
  tab
}

pub fn notes_on(tab: BrowserTab) -> List<Text> { tab.texts(css(".notes > *")) }

// Two lines for the GT-12, which have the same number and different lists.
pub fn open_pulleys() -> BrowserTab {
  tab = open_tab("/parts/18-5520?model=GT-12&quantity=2")
  tab.click("2 × 68-5525 + 4 × 68-5530 for $37.20")
  tab.click("Add to quote")
  tab.type("Name", "Pulleys")
  click_all(tab, ["Add", "Quotes", "Pulleys"])
  add_rows(tab, "18-5520")
  tab
}

pub fn store_quotes_text(tab: BrowserTab, text: Str, is_heard: Bool = true) {
  tab.store(:unsent, "quotes", text, is_heard: is_heard)
}

// This is empty until a quote has been saved.
pub fn saved_quotes(tab: BrowserTab) -> Text { tab.stored(:unsent, "quotes") else "" }
