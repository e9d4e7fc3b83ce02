import json
import test_tabs { BrowserTab, css, open_tab }
import ../rules/catalog { Catalog, Part }
import ../rules/chain { Chain, follow }
import ../rules/fixtures { catalog_of, item, link }
import ../rules/guide { Guide }
import ../rules/links { Item, Link, Replacement }
import ../sample
import ../steps {
  choose_file, click_all, open_with, order_on, paste_prices, put_on_paper, store_catalog, total_on,
}

with test_tabs

// Whether the sheet has all of each match. A box that scrolls on a screen is cut off on paper.
fn is_whole(tab: BrowserTab, part: Str, box: Str) -> Bool {
  around = tab.bounding_box(css(box))
  not tab.overflows_horizontally(css("html, {box}")) and tab.bounding_boxes(css(part)).all(it => {
    it.x >= around.x
      and it.x + it.width <= around.x + around.width + 1.0
      and it.y + it.height <= around.y + around.height + 1.0
  })
}

test "a printout has the machine, every line with its adapters, the total and the chain" {
  set_time_limit(120s)
  tab = open_tab("/parts/41-2207?model=GT-12&quantity=3")
  expect tab.is_visible("Print") and tab.is_visible("Edit part")
  put_on_paper(tab)
  expect tab.texts(css(".slip header p")) == ["For 3 × 41-2207 on the GT-12"]
  expect tab.texts(css(".slip li > *")) == [
    "3 × 73-4410", "$116.70", "Four-bolt housing", "$38.90 each",
    "3 × 73-4419", "$42.60", "Deck adapter plate", "$14.20 each", "Needed to make it fit",
    "12 × 90-0820", "$7.80", "Flange bolt, M8", "$0.65 each", "Needed to make it fit",
    "3 × 58-1152", "$73.50", "Spindle shaft", "$24.50 each",
    "6 × 20-6204", "$52.50", "Sealed bearing", "$8.75 each",
  ]
  expect tab.texts(css(".total > *")) == ["Total", "$293.10"]
  expect tab.texts(css(".stop a")).join(" ")
    == "41-2207 41-2207B 58-1140 73-4410 73-4418 73-4419 90-0820 58-1152 20-6203 20-6204"
  expect tab.texts(css(".stop .badge")) == ["Required adapter"]
  expect is_whole(tab, ".slip li, .total", ".slip") and is_whole(tab, ".stop", ".chain")
  expect tab.texts(css("button")).is_empty()
}

test "a printout is of the way that was picked, and keeps the warning to check that it fits" {
  set_time_limit(120s)
  tab = open_tab("/parts/12-0451?model=RT-5")
  tab.click("62-0451 for $22.80")
  put_on_paper(tab)
  expect tab.texts(css(".slip header p, .slip li b, .total b"))
    == ["For 1 × 12-0451 on the RT-5", "1 × 62-0451", "$22.80"]
  expect tab.has_text(css(".alert.warning"), "Check that it fits.")
}

// The other way from A to C is a set that has these parts too.
fn with_set_round_adapter(extras: [Item]) -> Catalog {
  catalog_of("CDE", [
    link("A", :adapted("C", item(1, "D"))),
    link("A", :set([item(1, "B")] + extras)),
    link("B", :one_way("C")),
  ])
}

test "a way round an adapter has a warning on the screen, in the copied list and on paper" {
  set_time_limit(120s)
  tab = open_with(with_set_round_adapter([item(2, "E")]), "/parts/A?model=M")
  expect tab.texts(css(".slip li b")) == ["1 × C", "1 × D"]
  expect tab.count(css(".alert.warning")) == 0
  expect tab.texts(css(".ways button")) == ["C + D for $2.00", "C + 2 × E for $3.00 Check the fit"]
  tab.click("C + 2 × E for $3.00 Check the fit")
  warning = "C needs adapter D to replace A, and this list may be short of it. Check that it fits."
  expect tab.texts(css(".alert.warning")) == [warning]
  tab.click("Copy the list")
  expect tab.copied()
    == "For 1 × A on the M:\n1 × C Part C, $1.00\n2 × E Part E, $2.00\nTotal $3.00\n{warning}"
  put_on_paper(tab)
  expect tab.texts(css(".alert.warning")) == [warning]
}

test "a way round an adapter has no warning once its set has the adapter" {
  set_time_limit(120s)
  tab = open_with(with_set_round_adapter([item(2, "E"), item(1, "D")]), "/parts/A?model=M")
  tab.click("C + 2 × E + D for $4.00")
  expect tab.texts(css(".slip li b")) == ["1 × C", "2 × E", "1 × D"]
  expect tab.count(css(".alert.warning")) == 0
}

test "a set that leads back along a one-way link is offered, with a warning that names both" {
  set_time_limit(120s)
  var catalog = sample.catalog()
  catalog.links.push(Link { id: 100, original: "52-7740", replacement: :set([item(2, "52-7701")]) })
  tab = open_with(catalog, "/parts/52-7740?model=RM-30")
  expect tab.texts(css(".slip li b")) == ["2 × 52-7701"]
  expect tab.texts(css(".alert.warning")) == [
    "52-7740 replaces 52-7701 one way only, and this list goes the other way. Check that it fits.",
  ]
}

// A leads to B through this many links that each need an adapter, and through two plain ones.
fn print_deep_chain(depth: Int) -> BrowserTab {
  var links = [link("A", :one_way("K0")), link("K{depth}", :one_way("B"))].list()
  for at in 0..depth {
    links.push(link("K{at}", :adapted("K{at + 1}", item(1, "S{at}"))))
  }

  var catalog = catalog_of("B", links)
  for at in 0..=depth {
    catalog.parts["K{at}"] = Part { name: "Carburetor kit", is_on_sale: false }
    catalog.parts["S{at}"] = Part { name: "Intake spacer", cents: 10, is_on_sale: true }
  }

  tab = open_tab("/parts/A?model=M")
  store_catalog(tab, catalog)
  put_on_paper(tab)
  tab
}

test "nothing is cut off a printout of sets that are deeply nested" {
  set_time_limit(120s)
  (depth, total) = each((15, "$2.50"), (25, "$3.50"), (248, "$25.80"))
  tab = print_deep_chain(depth)
  expect tab.texts(css(".slip li .badge")).size == depth and tab.texts(css(".total b")) == [total]
  expect is_whole(tab, ".slip li, .total", ".slip")
  expect is_whole(tab, ".stop", ".chain")
}

test "where a chain is too deep to indent, each part names the one that it's for" {
  set_time_limit(120s)
  tab = print_deep_chain(16)
  expect tab.texts(css(".what:has(small) :is(a, small)")).join(", ")
    == "K15, For K14, K16, For K15, B, For K16, S15, For K15, S14, For K14"
}

test "the largest chain of each shape is drawn whole, in order, and fits the sheet" {
  set_time_limit(300s)
  shape = each("plain", "set", "adapter")
  var catalog = catalog_of("AB", [])
  var below: Text = "A"
  for at in 0..(if shape == "plain" { 499 } else { 249 }) {
    replacement: Replacement = match shape {
      "plain" => :one_way(below)
      "set" => :set([item(if at % 50 == 0 { 2 } else { 1 }, below), item(3, "B")])
      else => :adapted("B", item(1, below))
    }

    below = "K{at}"
    catalog.parts[below] = Part { name: "Carburetor kit", is_on_sale: false }
    catalog.links.push(Link { id: at, original: below, replacement })
  }

  tab = open_tab("/parts/{below}?model=M")
  store_catalog(tab, catalog)
  put_on_paper(tab)
  chain = follow(Guide(catalog, "M"), below, 1) else panic("it ends at parts that are on sale")
  expect tab.texts(css(".stop a")) == chain.parts()
  expect tab.texts(css(".count b")) == counts(chain)
  expect tab.count(css(".hop")) == catalog.links.size
  expect tab.count(css(".stop .badge")) == if shape == "adapter" { 249 } else { 0 }
  expect is_whole(tab, ".stop", ".chain")
}

fn counts(chain: Chain) -> List<Text> { ["×{chain.quantity}"] + chain.next.flat_map(counts) }

type FakePrinter {}

FakePrinter is Printer {
  fn print(self) {}
}

test "the Print button prints" with Printer = FakePrinter {} {
  open_tab("/parts/41-2207?model=GT-12").click("Print")
  expect Printer.print.calls.size == 1
}

test "a part whose price a file leaves out says so, and leaves its totals incomplete" {
  set_time_limit(120s)
  file = json.encode(sample.catalog()).replace(`"cents":2450,`, "")
  tab = open_tab("/parts/41-2207?model=GT-12")
  tab.click("Catalog file")
  choose_file(tab, file)
  tab.click("Replace")
  expect_unpriced_shaft(tab, "Copy the list")
  tab.click("Add to quote")
  tab.type("Name", "Spindle")
  click_all(tab, ["Add", "Quotes"])
  expect tab.texts(css("tbody td")) == ["Spindle", "GT-12", "1", "$73.20", "Incomplete"]
  tab.click("Spindle")
  expect_unpriced_shaft(tab, "Copy the quote")
  expect tab.count(css(".left-off")) == 0
  expect total_on(open_tab("/parts/45-0310?model=GT-12")) == "Total $41.30"

  paste_prices(tab, "58-1152 24.50")
  click_all(tab, ["Apply to 1 part", "Quotes", "Spindle"])
  expect total_on(tab) == "Total $97.70" and tab.count(css(".notes, .left-off")) == 0
}

fn expect_unpriced_shaft(tab: BrowserTab, copy_button: Str) {
  tab.click(copy_button)
  rows = (tab.copied() else "").lines().map(row => Text(row))
  expect rows.has("1 × 58-1152 Spindle shaft, No price") and rows.has("Total (incomplete) $73.20")
  for is_printing in [true, false] {
    tab.set_printing(is_printing)
    expect order_on(tab) == "1 × 73-4410, 1 × 73-4419, 4 × 90-0820, 1 × 58-1152, 2 × 20-6204"
    expect tab.texts(css(".cost")) == ["$38.90", "$14.20", "$2.60", "No price", "$17.50"]
    expect total_on(tab) == "Total (incomplete) $73.20"
  }
}

test "a part that's put back on sale without a price says so, and is still an answer" {
  tab = open_tab("/parts/52-7740?model=RM-30")
  click_all(tab, ["Edit part", "It's on sale", "Save"])
  expect tab.texts(css(".slip li > *")) == ["1 × 52-7740", "No price", "Long throttle cable"]
  expect total_on(tab) == "Total (incomplete) $0.00"
  tab.visit("/machines?model=RM-30")
  expect tab.texts(css(".today"))[5] == "52-7740 (No price) for $0.00 (incomplete)"
  expect tab.texts(css(".coverage"))[2] == "6 of 6 answered"
}
