import test_tabs { BrowserTab, css, open_tab }
import ../quote_steps { open_deck, open_pulleys }
import ../rules/catalog { Catalog }
import ../sample
import ../steps {
  click_all, has_saved, open_with, order_on, paste_prices, saved_catalog, store_catalog,
  store_catalog_text, total_on,
}

with test_tabs

const nothing_to_apply = "Nothing would change, so there's nothing to apply."

fn open_prices(rows: Str) -> BrowserTab {
  tab = open_tab("/")
  paste_prices(tab, rows)
  tab
}

fn rows_in(tab: BrowserTab, table: Str, columns: Int) -> List<Text> {
  tab.texts(css("{table} tbody td")).chunks(columns).map(cells => cells.join(" | "))
}

fn updates_on(tab: BrowserTab) -> List<Text> { rows_in(tab, ".updates", 4) }
fn skipped_on(tab: BrowserTab) -> List<Text> { rows_in(tab, ".skipped", 3) }

// This uses another tab, which only knows what's been saved.
fn look_up(number: Str, model: Str = "GT-12") -> Text {
  counter = open_tab("/parts/{number}?model={model}")
  "{order_on(counter)}, {total_on(counter)}"
}

fn with_prices(prices: [(Text, Int)]) -> Catalog {
  var catalog = sample.catalog()
  for (number, cents) in prices { catalog.parts[number].cents = cents }
  catalog
}

test "a list shows each old and new price, and changes nothing until it's applied" {
  tab = open_prices("12-0451 17.00\n\n900820\t$0.70\n75 0312 1,204.5")
  expect updates_on(tab) == [
    "12-0451 | Wrapped V-belt | $16.40 | $17.00",
    "90-0820 | Flange bolt, M8 | $0.65 | $0.70",
    "75-0312 | High-lift blade | $17.95 | $1,204.50",
  ]
  expect skipped_on(tab).is_empty() and tab.texts(css("nav [aria-current]")) == ["Parts"]
  expect look_up("12-0448") == "2 × 12-0451, Total $32.80"
  tab.click("Apply to 3 parts")
  expect tab.is_visible("Changed 3 parts") and tab.is_visible("$17.00")
  expect look_up("12-0448") == "2 × 12-0451, Total $34.00"
  tab.visit("/parts/41-2207?model=GT-12")
  tab.reload()
  expect total_on(tab) == "Total $97.90"
}

test "each skipped row is named with its reason, and the others still count" {
  tab = open_prices(
    "Part Price\n12-O451 9.00\n20-6204 8.755\n58-1152 24,50\n73-4410 -1\n77-0901\n24-1100 6"
  )
  expect skipped_on(tab) == [
    "Part Price | Its number isn't in the catalog. | 1",
    "12-O451 9.00 | Its number isn't in the catalog. | 2",
    "20-6204 8.755 | Its price can't be read. | 3",
    "58-1152 24,50 | Its price can't be read. | 4",
    "73-4410 -1 | Its price can't be read. | 5",
    "77-0901 | It needs a number and then a price. | 6",
  ]
  expect tab.is_visible("6 rows are skipped.")
  expect updates_on(tab) == ["24-1100 | Crankshaft oil seal | $5.60 | $6.00"]
  tab.click("Apply to 1 part")
  expect has_saved(tab, with_prices([("24-1100", 600)]))
}

test "rows that disagree are skipped, and the same list again has nothing to apply" {
  rows = "12-0451 17\n120451 17.00\n62-0451 23.00\n62-0451 24.00"
  tab = open_prices(rows)
  expect skipped_on(tab) == [
    "62-0451 23.00 | The rows for this part disagree. | 3",
    "62-0451 24.00 | The rows for this part disagree. | 4",
  ]
  tab.click("Apply to 1 part")
  expect has_saved(tab, with_prices([("12-0451", 1700)]))
  tab.click("Paste prices")
  expect tab.value("Price list") == "" and not tab.is_visible(nothing_to_apply)
  tab.type("Price list", rows)
  expect tab.is_visible(nothing_to_apply) and tab.count(css(".list-entry button")) == 0
}

test "NLA takes a part off sale at its last price, and one Undo takes back the whole list" {
  tab = open_prices("12-0451 NLA\n62-0451 24.00")
  expect updates_on(tab)[0] == "12-0451 | Wrapped V-belt | $16.40 | Discontinued"
  expect tab.texts(css(".review h3 b")) == ["GT-12", "GT-16", "RM-30", "SB-24"]
  expect tab.texts(css(".updates + .review :is(.before, .after)"))
    == ["2 × 12-0451 for $32.80", "2 × 62-0451 for $48.00"]
  tab.click("Apply to 2 parts")
  expect has_saved(tab, without(with_prices([("62-0451", 2400)]), ["12-0451"]))
  expect look_up("12-0448") == "2 × 62-0451, Total $48.00"
  tab.click("Undo")
  expect look_up("12-0448") == "2 × 12-0451, Total $32.80"
  expect has_saved(tab, sample.catalog()) and tab.is_disabled("Undo")
}

test "a discontinued part takes a price and stays discontinued, and NLA does nothing to it" {
  tab = open_prices("45-0312 9.99\n41-2207 nla")
  expect updates_on(tab) == ["45-0312 | Standard blade | No price | $9.99, still discontinued"]
  expect skipped_on(tab).is_empty()
  tab.click("Apply to 1 part")
  expect has_saved(tab, with_prices([("45-0312", 999)]))
  expect look_up("45-0312", model: "RM-30") == "1 × 75-0312, Total $17.95"
}

test "a price of 0 is taken, and is shown as no price" {
  tab = open_prices("12-0451 0")
  expect updates_on(tab) == ["12-0451 | Wrapped V-belt | $16.40 | No price"]
  tab.click("Apply to 1 part")
  expect has_saved(tab, with_prices([("12-0451", 0)]))
    and tab.count(css("td", text: "No price")) == 1
}

test "a quote keeps its parts at the new prices" {
  tab = open_deck()
  parts = order_on(tab)
  paste_prices(tab, "12-0451 17.00\n90-0820 0.70")
  click_all(tab, ["Apply to 2 parts", "Quotes", "Deck rebuild"])
  expect order_on(tab) == parts and total_on(tab) == "Total $370.40"
  expect tab.count(css(".notes, .left-off")) == 0
}

test "a list that would leave a machine without an answer needs a tick, which lapses if it grows" {
  tab = open_prices("49-2210 NLA\n24-1100 6")
  expect tab.is_visible("1 machine would be left without an answer: SB-24")
  expect tab.is_disabled("Apply to 2 parts")
  tab.click("Leave them without an answer")
  expect tab.is_enabled("Apply to 2 parts")
  tab.type("Price list", "49-2210 NLA\n24-1100 6\n66-2350 NLA")
  expect tab.texts(css(".difference.lost a")) == ["33-1075", "49-2210"]
  expect tab.is_disabled("Apply to 3 parts")
  click_all(tab, ["Leave them without an answer", "Apply to 3 parts"])
  expect has_saved(tab, without(with_prices([("24-1100", 600)]), ["49-2210", "66-2350"]))
}

test "a price list names the lines that it would take off a quote's order" {
  tab = open_pulleys()
  paste_prices(tab, "68-5530 NLA")
  expect tab.texts(css(".quote-losses li")) == ["Line 1 (2 × 18-5520) would be out of date."]
  expect tab.is_enabled("Apply to 1 part")
}

test "a tab that missed another's change applies nothing, and shows what the list would do now" {
  tab = open_prices("12-0451 NLA\n24-1100 6")
  (other, shown) = each(
    (with_prices([("24-1100", 575)]), "$5.75"),
    (without(sample.catalog(), ["62-0451"]), "Leave them without an answer"),
  )
  expect not tab.is_visible(shown)
  store_catalog(tab, other, is_heard: false)
  tab.click("Apply to 2 parts")
  expect has_saved(tab, other) and tab.is_visible(shown)
}

test "two tabs can each apply a list" {
  (first, second) = (open_prices("12-0451 17\n24-1100 6"), open_prices("24-1100 6\n90-0820 1"))
  first.click("Apply to 2 parts")
  second.click("Apply to 1 part")
  expect has_saved(first, with_prices([("12-0451", 1700), ("24-1100", 600), ("90-0820", 100)]))
}

test "a list isn't saved over a catalog that can't be read" {
  tab = open_prices("12-0451 17")
  store_catalog_text(tab, "\{")
  tab.click("Apply to 1 part")
  expect saved_catalog(tab) == "\{" and tab.value("Price list") == "12-0451 17"
}

test "a long list is shown whole, fits a phone, and is kept while a part is looked up" {
  set_time_limit(120s)
  rows = sample.catalog().parts.keys().map(number => "{number} 999,999,999.99\n{number}X 1")
  tab = open_prices("{rows.join("\n")}\n{"Z".repeat(90)}")
  tab.click(css(".updates a", text: "12-0451"))
  tab.back()
  expect updates_on(tab).size == 43 and skipped_on(tab).size == 44
  for width in [360, 700, 930] {
    tab.resize(width, 740)
    expect not tab.overflows_horizontally(css("html, .workbench div:has(> table)"))
  }
}

test "a row is skipped if a sign stands apart from its price" {
  signed: List<Text> = [
    "73-4410 -$ 5.00", "62-0451 £ 20.00", "90-0820 ¢ 70", "68-5525 € 3", "24-1100 - 6.00",
    "58-1152+ 2.00",
  ]
  tab = open_prices("{signed.join("\n")}\n12-0451 $ 17.00\n75 0312, 18.00")
  expect skipped_on(tab)
    == List.filled_by(6, at => "{signed[at]} | Its price can't be read. | {at + 1}")
  tab.click("Apply to 2 parts")
  expect has_saved(tab, with_prices([("12-0451", 1700), ("75-0312", 1800)]))
}

test "a signed row isn't skipped if the sign ends the catalog's own number, or it says NLA" {
  var catalog = sample.catalog()
  catalog.parts["K7+"] = catalog.parts["49-2210"]
  tab = open_prices("K7+ 9.00\n12-0451 - NLA")
  store_catalog(tab, catalog)
  tab.click("Apply to 2 parts")
  catalog.parts["K7+"].cents = 900
  expect has_saved(tab, without(catalog, ["12-0451"]))
}

test "a signed row's price can't be read even if its number is unknown, unless it says NLA" {
  var catalog = sample.catalog()
  catalog.parts["K7+"] = catalog.parts["49-2210"]
  tab = open_with(catalog, "/")
  paste_prices(
    tab,
    "99-9999 - 5\n99-9999 call\n99-9999 - NLA\n- 5\n-5\nK7+ call\n12-0451 - 17\n12-0451 18",
  )
  expect skipped_on(tab) == [
    "99-9999 - 5 | Its price can't be read. | 1",
    "99-9999 call | Its number isn't in the catalog. | 2",
    "99-9999 - NLA | Its number isn't in the catalog. | 3",
    "- 5 | Its price can't be read. | 4",
    "-5 | It needs a number and then a price. | 5",
    "K7+ call | Its price can't be read. | 6",
    "12-0451 - 17 | Its price can't be read. | 7",
  ]
  tab.click("Apply to 1 part")
  catalog.parts["12-0451"].cents = 1800
  expect has_saved(tab, catalog)
}
