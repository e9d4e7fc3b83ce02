// Steps that the tests of quotes share.
import test_tabs { BrowserTab, open_tab }

pub fn start_quote(tab: BrowserTab, name: Str, machine: Str) {
  tab.click("Quotes")
  tab.click("New quote")
  tab.type("Name", name)
  tab.type("Machine", machine)
  tab.click("Create")
}

pub fn open_quote(machine: Str = "GT-12") -> BrowserTab {
  tab = open_tab("/quotes")
  start_quote(tab, "Deck rebuild", machine)
  tab
}

pub fn enter(tab: BrowserTab, field: Str, text: Str) {
  tab.type(field, text)
  tab.press("enter")
}
