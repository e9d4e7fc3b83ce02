import test_tabs { BrowserTab, css }
import ../quote_steps { add_rows, open_deck, open_pulleys, start_quote }
import ../steps { add_to_batch, click_all, total_on }

with test_tabs

fn named(tab: BrowserTab) -> List<Text> { tab.texts(css(".quote-losses :is(p, li)")) }

test "a batch names the line that it would take off, needs no tick, and can be undone" {
  set_time_limit(120s)
  tab = open_pulleys()
  tab.click("Discontinue")
  add_to_batch(tab, "68-5530")
  expect named(tab) == ["Pulleys for the GT-12", "Line 1 (2 × 18-5520) would be out of date."]
  click_all(tab, ["Discontinue 1 part", "Quotes"])
  expect tab.texts(css("tbody td")) == ["Pulleys", "GT-12", "2", "$19.75", "Incomplete"]
  tab.click("Pulleys")
  expect tab.texts(css(".had, .best")) == ["2 × 68-5525 + 4 × 68-5530", "2 × 18-5520 for $39.50"]
  expect total_on(tab) == "Total (incomplete) $19.75"
  tab.click("Undo")
  expect total_on(tab) == "Total $56.95"
}

test "a batch names no line that stays on or is off already, and Spare ignores quotes" {
  set_time_limit(120s)
  tab = open_deck()
  start_quote(tab, "Tines", "RT-5")
  add_rows(tab, "47-0900\n33-1050")
  start_quote(tab, "Snow", "SB-24")
  add_rows(tab, "49-2210\n12-0451")
  click_all(tab, ["Discontinue", "Try it: a supplier closes"])
  belts: List<Text> = [
    "Line 3 (12-0448) would be out of date.",
    "Snow for the SB-24",
    "Line 2 (12-0451) would be out of date.",
  ]
  expect named(tab)[..2]
    == ["Deck rebuild for the GT-12", "Line 1 (3 × 41-2207) couldn't be supplied."]
  expect named(tab)[2..] == belts
  tab.click("Spare the parts that they need")
  expect named(tab)[1..] == belts and tab.is_enabled("Discontinue 1 part")
}

test "a part that a quote has can still be deleted" {
  tab = open_deck()
  click_all(tab, ["Parts", "Add a part"])
  tab.type("Number", "00-0001")
  tab.type("Name", "Grease")
  tab.type("Price in dollars", "3")
  click_all(tab, ["Save", "Quotes", "Deck rebuild"])
  add_rows(tab, "00-0001")
  expect total_on(tab) == "Total $371.50"
  click_all(tab, ["Parts", "Edit 00-0001", "Delete", "Quotes", "Deck rebuild"])
  expect tab.texts(css(".notes p")) == ["Line 5 (00-0001): It names no part in the catalog."]
}
