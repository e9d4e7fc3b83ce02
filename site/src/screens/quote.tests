import test_tabs { css }
import ../quote_steps { add_rows, notes_on, open_cables, open_deck, open_quote }
import ../steps { click_all, order_on, put_on_paper, total_on }

with test_tabs

test "a deck rebuild is one order, which is the same when it's reloaded or printed" {
  set_time_limit(120s)
  tab = open_deck()
  match each("shown", "reloaded", "printed") {
    "reloaded" => tab.reload()
    "printed" => put_on_paper(tab)
    else => expect tab.value("Numbers to add") == ""
  }

  expect tab.texts(css("hgroup > *")) == ["Deck rebuild", "Quote for the GT-12 Garden tractor"]
  expect order_on(tab)
    == "3 × 73-4410, 3 × 73-4419, 14 × 90-0820, 3 × 58-1152, 6 × 20-6204, 2 × 75-0312, 2 × 90-1030, 4 × 90-1031, 2 × 12-0451"
  expect tab.texts(css(".slip li:has(.badge) :is(b, .badge)")) == [
    "3 × 73-4419",
    "Needed to make it fit: 3 of 3",
    "14 × 90-0820",
    "Needed to make it fit: 12 of 14",
  ]
  expect total_on(tab) == "Total $368.50" and notes_on(tab).is_empty()
}

test "a deck rebuild is copied as one order, with its adapters and its total" {
  tab = open_deck()
  tab.click("Copy the quote")
  expect tab.copied() == """
    Deck rebuild
    Quote for the GT-12:
    3 × 73-4410 Four-bolt housing, $116.70
    3 × 73-4419 Deck adapter plate, $42.60 (Needed to make it fit: 3 of 3)
    14 × 90-0820 Flange bolt, M8, $9.10 (Needed to make it fit: 12 of 14)
    3 × 58-1152 Spindle shaft, $73.50
    6 × 20-6204 Sealed bearing, $52.50
    2 × 75-0312 High-lift blade, $35.90
    2 × 90-1030 Blade bolt, M10, $3.60
    4 × 90-1031 Cupped washer, $1.80
    2 × 12-0451 Wrapped V-belt, $32.80
    Total $368.50
    """
}

test "lines that can't be supplied are named on the screen, in the copy and on paper" {
  set_time_limit(120s)
  tab = open_cables()
  reasons: List<Text> = [
    "Line 1 (52-7740): 52-7740 is discontinued, and no link leads on from it. Don't order 52-7701 instead. This part replaces it, but that only works one way.",
    "Line 3 (45-O312): It names no part in the catalog.",
    "Line 4 (0 x 12-0451): It names no part in the catalog.",
  ]
  tab.click("Copy the quote")
  expect tab.copied()
    == "Deck rebuild\nQuote for the RM-30:\n3 × 75-0312 High-lift blade, $53.85\nTotal (incomplete) $53.85\n\nCan't be supplied:\n{reasons.join("\n")}"
  if each(false, true) { put_on_paper(tab) }
  expect order_on(tab) == "3 × 75-0312" and total_on(tab) == "Total (incomplete) $53.85"
  expect notes_on(tab) == [Text("Can't be supplied")] + reasons
}

test "two lines that each fill 64 bits are added up exactly" {
  tab = open_quote(machine: "RT-5")
  add_rows(tab, "3000000000000000000 x 20-6203\n7000000000000000000 x 20-6204")
  tab.reload()
  expect order_on(tab) == "10,000,000,000,000,000,000 × 20-6204"
  expect total_on(tab) == "Total $87,500,000,000,000,000,000.00"
}

test "a line that's too large is named, and rows that would overflow a line stay in the field" {
  tab = open_quote()
  add_rows(tab, "9000000000000000000 x 12-0448\n10000000000000000000 x 12-0451")
  expect notes_on(tab) == [
    "Can't be supplied",
    "Line 1 (9,000,000,000,000,000,000 × 12-0448): It's too large to list exactly.",
    "Line 2 (10000000000000000000 x 12-0451): It's too large to list exactly.",
  ]
  rows = "18-5520\n1000000000000000000 x 12-0448"
  add_rows(tab, rows)
  expect tab.is_visible("That's too many of 12-0448 to list exactly.")
  expect tab.value("Numbers to add") == rows and total_on(tab) == "Total (incomplete) $0.00"
}

test "nothing can be supplied for a machine that's deleted, until that's undone" {
  tab = open_quote()
  add_rows(tab, "12-0451")
  click_all(tab, ["Machines", "Edit machine", "Delete", "Quotes"])
  expect tab.texts(css("tbody td")) == ["Deck rebuild", "GT-12", "1", "$0.00", "Incomplete"]
  tab.click("Deck rebuild")
  expect order_on(tab) == "" and tab.value("Machine") == "GT-12"
  expect notes_on(tab)
    == ["Can't be supplied", "Line 1 (12-0451): The GT-12 is no longer in the catalog."]
  tab.click("Undo")
  expect total_on(tab) == "Total $16.40"
}
