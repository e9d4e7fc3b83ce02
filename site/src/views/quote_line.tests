import test_tabs { css }
import ../quote_steps { add_rows, notes_on, open_cables, open_deck, open_quote }
import ../rules/catalog { Catalog }
import ../rules/fixtures { item }
import ../rules/impact { without }
import ../rules/links { Link }
import ../sample
import ../steps { enter, order_on, put_on_paper, store_catalog, total_on }

with test_tabs

test "each line shows its list and cost, and can be given another quantity or removed" {
  tab = open_deck()
  expect tab.texts(css(".quoted")) == ["3 × 41-2207", "1 × 45-0310", "1 × 12-0448", "2 × 90-0820"]
  expect tab.texts(css(".given")) == [
    "3 × 73-4410 + 3 × 73-4419 + 12 × 90-0820 + 3 × 58-1152 + 6 × 20-6204 for $293.10",
    "2 × 75-0312 + 2 × 90-1030 + 4 × 90-1031 for $41.30",
    "2 × 12-0451 for $32.80",
    "2 × 90-0820 for $1.30",
  ]
  enter(tab, "How many on line 3", "5")
  tab.click("Remove line 1")
  expect order_on(tab) == "2 × 75-0312, 2 × 90-1030, 4 × 90-1031, 10 × 12-0451, 2 × 90-0820"
  expect total_on(tab) == "Total $206.60"
}

test "a quantity that makes no sense leaves the line as it was" {
  set_time_limit(120s)
  tab = open_deck()
  enter(tab, "How many on line 1", each("0", "-3", "1.5", ""))
  expect total_on(tab) == "Total $368.50"
}

test "a line can be given another way, keeps it at a new quantity, and opens that way's chain" {
  tab = open_quote()
  add_rows(tab, "18-5520")
  tab.click("68-5525 + 2 × 68-5530 for $18.60")
  enter(tab, "How many on line 1", "3")
  expect order_on(tab) == "3 × 68-5525, 6 × 68-5530"
  expect tab.texts(css(".ways [aria-pressed=true]")) == ["3 × 68-5525 + 6 × 68-5530 for $55.80"]
  tab.click("Show the chain")
  expect tab.texts(css(".stop a, .count b")) == ["18-5520", "×3", "68-5525", "×3", "68-5530", "×6"]
}

test "a quantity that's still in its field counts before the next click does" {
  set_time_limit(120s)
  tab = open_quote()
  add_rows(tab, "18-5520")
  tab.type("How many on line 1", "3")
  tab.click(css(".ways button:last-child"))
  expect order_on(tab) == "3 × 68-5525, 6 × 68-5530"
  tab.type("How many on line 1", "4")
  tab.click("Copy the quote")
  expect (tab.copied() else "").ends_with("Total $74.40")
}

test "another machine leaves off the lines whose lists it isn't offered" {
  tab = open_deck()
  tab.type("Machine", "RM-30")
  expect order_on(tab) == "2 × 12-0451, 2 × 90-0820"
    and total_on(tab) == "Total (incomplete) $34.10"
  had = "3 × 73-4410 + 3 × 73-4419 + 12 × 90-0820 + 3 × 58-1152 + 6 × 20-6204"
  best = "3 × 73-4412 + 3 × 58-1152 + 6 × 20-6204 for $228.00"
  unlisted = "isn't in the RM-30's manual, and replaces nothing that is. Check that it fits."
  expect tab.texts(css(".line:first-child :is(.badge, .had, .best)")) == ["Out of date", had, best]
  expect notes_on(tab)[0] == "Can't be supplied"
    and notes_on(tab)[1].starts_with("Line 2 (45-0310): The link from 45-0310 to 2 × 45-0312")
  expect notes_on(tab)[2..] == [
    "Out of date",
    "Line 1 (3 × 41-2207): It had {had}. Today's best is {best}.",
    "Check the fit",
    "Line 3 (12-0448): 12-0448 {unlisted}",
    "Line 4 (2 × 90-0820): 90-0820 {unlisted}",
  ]
  tab.click("Copy the quote")
  expect notes_on(tab).all(note => (tab.copied() else "").contains(note))
  if each(false, true) {
    tab.type("Machine", "GT-12")
    expect total_on(tab) == "Total $368.50"
  } else {
    tab.click("Update all")
    expect order_on(tab) == "3 × 73-4412, 3 × 58-1152, 6 × 20-6204, 2 × 12-0451, 2 × 90-0820"
    expect total_on(tab) == "Total (incomplete) $262.10" and not tab.is_visible("Update all")
  }
}

test "a better way changes nothing, a price does, and Update all only mends what's out of date" {
  tab = open_deck()
  spindle = tab.texts(css(".given"))[0]
  var catalog = sample.catalog()
  catalog.links.push(Link { id: 100, original: "41-2207", replacement: :one_way("73-4412") })
  store_catalog(tab, catalog)
  expect tab.texts(css(".ways button")) == ["3 × 73-4412 for $102.00", spindle]
  expect total_on(tab) == "Total $368.50"
  catalog.parts["12-0451"].cents = 1700
  store_catalog(tab, catalog)
  expect total_on(tab) == "Total $369.70" and notes_on(tab).is_empty()
  store_catalog(tab, without(catalog, ["12-0451"]))
  expect total_on(tab) == "Total (incomplete) $335.70"
  tab.click("Update all")
  expect tab.texts(css(".given"))[0] == spindle
    and tab.texts(css(".given"))[2] == "2 × 62-0451 for $45.60"
  expect total_on(tab) == "Total $381.30"
}

test "a line that gains an answer waits to be picked, and then brings its warning" {
  set_time_limit(120s)
  tab = open_cables()
  expect tab.texts(css(".quoted")) == ["1 × 52-7740", "3 × 45-0312", "45-O312", "0 x 12-0451"]
  var catalog = sample.catalog()
  catalog.links.push(Link { id: 100, original: "52-7740", replacement: :set([item(2, "52-7701")]) })
  store_catalog(tab, catalog)
  way = "2 × 52-7701 for $26.20 Check the fit"
  expect tab.texts(css(".had, .best")) == ["nothing to order", way]
  expect total_on(tab) == "Total (incomplete) $53.85"
  tab.click(css(".ways button", text: way))
  warning = "Line 1 (52-7740): 52-7740 replaces 52-7701 one way only, and this list goes the other way. Check that it fits."
  tab.click("Copy the quote")
  expect (tab.copied() else "").ends_with("\n\nCheck the fit:\n{warning}")
  put_on_paper(tab)
  expect total_on(tab) == "Total (incomplete) $80.05" and notes_on(tab).last() == warning
  expect tab.texts(css(".given"))[0] == way
  expect tab.texts(css("button")).is_empty() and not tab.overflows_horizontally(css("html"))
}

test "an unknown line whose number joins the catalog is out of date" {
  tab = open_quote()
  add_rows(tab, "3 x 990001")
  var catalog = sample.catalog()
  catalog.parts["99-0001"] = catalog.parts["49-2210"]
  store_catalog(tab, catalog)
  expect total_on(tab) == "Total (incomplete) $0.00"
  tab.click("Update all")
  add_rows(tab, "99-0001")
  expect tab.texts(css(".quoted")) == ["4 × 99-0001"] and total_on(tab) == "Total $8.40"
}

test "a list whose parts have left the catalog is still shown" {
  tab = open_deck()
  store_catalog(tab, Catalog.empty())
  expect tab.texts(css(".had"))[2..] == ["2 × 12-0451", "2 × 90-0820"]
}
