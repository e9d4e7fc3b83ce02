// Steps that the tests of quotes share.
import test_tabs { BrowserTab, css, open_tab }

pub fn start_quote(tab: BrowserTab, name: Str, machine: Str) {
  tab.click("Quotes")
  tab.click("New quote")
  tab.type("Name", name)
  tab.type("Machine", machine)
  tab.click("Create")
}

pub fn open_quote(machine: Str = "GT-12") -> BrowserTab {
  tab = open_tab("/quotes")
  start_quote(tab, "Deck rebuild", machine)
  tab
}

pub fn enter(tab: BrowserTab, field: Str, text: Str) {
  tab.type(field, text)
  tab.press("enter")
}

pub fn add_rows(tab: BrowserTab, rows: Str) {
  tab.type("Numbers to add", rows)
  tab.click("Add")
}

// The ticket's first case.
pub fn open_deck() -> BrowserTab {
  tab = open_quote()
  add_rows(tab, "3 x 41-2207\n45-0310\n120448\n2 × 90-0820")
  tab
}

// And its third.
pub fn open_cables() -> BrowserTab {
  tab = open_quote(machine: "RM-30")
  add_rows(tab, "52-7740\n45-0312\n45-O312\n\n0 x 12-0451\n2 x 45 0312")
  tab
}

pub fn order_on(tab: BrowserTab) -> Text { tab.texts(css(".slip li b")).join(", ") }
pub fn total_on(tab: BrowserTab) -> Text { tab.texts(css(".total > *")).join(" ") }
pub fn notes_on(tab: BrowserTab) -> List<Text> { tab.texts(css(".notes > *")) }

// Gives the page its print styles, at the width of an A4 sheet inside its margins.
pub fn put_on_paper(tab: BrowserTab) {
  tab.resize(718, 1047)
  tab.set_printing(true)
}

// The ticket's fourth, which has one number with two lists.
pub fn open_pulleys() -> BrowserTab {
  tab = open_tab("/parts/18-5520?model=GT-12&quantity=2")
  tab.click("2 × 68-5525 + 4 × 68-5530 for $37.20")
  tab.click("Add to quote")
  tab.type("Name", "Pulleys")
  for button in ["Add", "Quotes", "Pulleys"] { tab.click(button) }
  add_rows(tab, "18-5520")
  tab
}
