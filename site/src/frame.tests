import test_tabs { BrowserTab, css, open_tab, role }
import ./screens/quoting { add_rows, open_quote, order_on, total_on }

with test_tabs

fn apply_price(tab: BrowserTab, row: Str) {
  for button in ["Parts", "Paste prices"] { tab.click(button) }
  tab.paste("Price list", row)
  tab.click("Apply to 1 part")
}

fn question(tab: BrowserTab) -> Text { tab.texts(css(".confirm :is(h2, p)")).join(" ") }

fn asking_about(change: Str) -> Text {
  "Undo {change}? Your latest change was to a quote. Undo won't touch the quote, and would take back this change to the catalog."
}

test "after a change to a quote, Undo asks first and names what it would take back" {
  set_time_limit(120s)
  tab = open_quote()
  add_rows(tab, "12-0448\n45-0310")
  apply_price(tab, "12-0451 17")
  for button in ["Quotes", "Deck rebuild", "Remove line 2", "Undo"] { tab.click(button) }
  expect total_on(tab) == "Total $34.00"
  expect question(tab) == asking_about("the price list for 12-0451")
  tab.click("Cancel")
  expect total_on(tab) == "Total $34.00"
  for button in ["Undo", "Undo it"] { tab.click(button) }
  expect order_on(tab) == "2 × 12-0451" and total_on(tab) == "Total $32.80"
  expect tab.is_visible("Undid the price list for 12-0451")
  tab.click("Redo")
  expect total_on(tab) == "Total $34.00" and tab.is_visible("Redid the price list for 12-0451")
  tab.click("Undo")
  expect total_on(tab) == "Total $32.80" and question(tab) == ""
}

test "it asks on any screen, but only until the catalog is changed again" {
  set_time_limit(120s)
  tab = open_tab("/parts")
  tab.click("Edit 12-0451")
  tab.type("Name", "Belt")
  for button in ["Save", "12-0448"] { tab.click(button) }
  tab.click(css(".machine b", text: "GT-12"))
  tab.click("Add to quote")
  tab.type("Name", "Belts")
  for button in ["Add", "Undo"] { tab.click(button) }
  expect question(tab) == asking_about("the change to 12-0451")
  tab.click("Cancel")
  apply_price(tab, "62-0451 24")
  expect tab.is_visible("$24.00")
  tab.click("Undo")
  expect tab.is_visible("Undid the price list for 62-0451") and question(tab) == ""
  expect tab.is_visible("$22.80") and tab.is_visible("Belt")
}
