// Steps that the page's tests share. Those that need a quote are in quote_steps.tests.
import test_tabs { BrowserTab, css }

pub fn click_all(tab: BrowserTab, buttons: [Str]) {
  for button in buttons { tab.click(button) }
}

pub fn enter(tab: BrowserTab, field: Str, text: Str) {
  tab.type(field, text)
  tab.press("enter")
}

pub fn order_on(tab: BrowserTab) -> Text { tab.texts(css(".slip li b")).join(", ") }

pub fn total_on(tab: BrowserTab) -> Text { tab.texts(css(".total > *")).join(" ") }

// Gives the page its print styles, at the width of an A4 sheet inside its margins.
pub fn put_on_paper(tab: BrowserTab) {
  tab.resize(718, 1047)
  tab.set_printing(true)
}

pub fn add_to_batch(tab: BrowserTab, number: Str) { enter(tab, "Parts to discontinue", number) }
