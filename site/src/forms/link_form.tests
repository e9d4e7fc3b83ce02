import test_tabs { BrowserTab, css, open_tab, role }
import ../screens/quoting { add_rows, start_quote }

with test_tabs

// All that the form says of `doing`, which is "saving" or "deleting".
fn account(tab: BrowserTab, doing: Str) -> List<Text> {
  tab.texts(css(".{doing} :is(.effect, h3, li)"))
}

test "deleting a link names each order that would lose its adapter, and still takes one click" {
  set_time_limit(120s)
  tab = open_tab("/parts/27-3390?model=GT-16")
  tab.click("Add a replacement")
  tab.type(role(:field, "New part"), "71-9000")
  tab.press("tab")
  expect account(tab, "saving").is_empty()
  for button in ["Save", "Edit 27-3390 to 71-9000 with adapter 71-9012"] { tab.click(button) }
  lists = "from 71-9000 + 71-9012 for $61.15 to 71-9000 for $54.25"
  expect account(tab, "deleting") == [
    "Deleting would change 5 orders",
    "27-3300 on the GT-12 {lists}",
    "27-3390 on the GT-16 {lists}",
    "27-3390 on the RM-30 {lists}",
    "27-3300 on the RT-5 {lists}",
    "27-3390 on the SB-24 {lists}",
  ]
  expect account(tab, "saving").is_empty()
  tab.click("Delete")
  expect tab.texts(css(".slip li b")) == ["1 × 71-9000"]
}

test "saving and deleting each name their own orders, and the lines that they take off a quote" {
  set_time_limit(120s)
  tab = open_tab("/")
  start_quote(tab, "Belts", "GT-12")
  add_rows(tab, "12-0448")
  for button in ["Links", "Edit 12-0448 to 2 × 12-0451"] { tab.click(button) }
  tab.type("Part 1 quantity", "3")
  expect account(tab, "saving") == [
    "Saving would change 2 orders",
    "12-0448 on the GT-12 from 2 × 12-0451 for $32.80 to 3 × 12-0451 for $49.20",
    "12-0448 on the GT-16 from 2 × 12-0451 for $32.80 to 3 × 12-0451 for $49.20",
    "Saving would take 1 line off a quote's order",
    "Belts for the GT-12 Line 1 (12-0448) would be out of date.",
  ]
  tab.type("Part 1 quantity", "2")
  tab.type("Note for customers", "Always as a pair.")
  expect account(tab, "saving").is_empty()
  expect account(tab, "deleting") == [
    "Deleting would leave no answer for 12-0448 on the GT-12, 12-0448 on the GT-16.",
    "Deleting would change 2 orders",
    "12-0448 on the GT-12 from 2 × 12-0451 for $32.80 to Nothing to order",
    "12-0448 on the GT-16 from 2 × 12-0451 for $32.80 to Nothing to order",
    "Deleting would take 1 line off a quote's order",
    "Belts for the GT-12 Line 1 (12-0448) couldn't be supplied.",
  ]
}
