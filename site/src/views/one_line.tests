import test_tabs { css }
import ../quote_steps { add_rows, open_quote }
import ../steps { click_all, start_cable_set }

with test_tabs

test "a link's form, a copied quote and Add to quote all mark a list to check the fit" {
  set_time_limit(120s)
  tab = open_quote(machine: "RM-30")
  add_rows(tab, "52-7740")
  start_cable_set(tab)
  expect tab.texts(css(".saving :is(h3, li)")) == [
    "Saving would change 1 order",
    "52-7740 on the RM-30 from Nothing to order to 2 × 52-7701 for $26.20 Check the fit",
  ]
  click_all(tab, ["Save", "Quotes", "Deck rebuild", "Copy the quote"])
  expect (tab.copied() else "").ends_with(
    "\nLine 1 (52-7740): It had nothing to order. Today's best is 2 × 52-7701 for $26.20. Check the fit."
  )
  tab.visit("/parts/52-7740?model=RM-30")
  tab.click("Add to quote")
  expect tab.texts(css("dialog p")) == ["2 × 52-7701 for $26.20 Check the fit"]
}
