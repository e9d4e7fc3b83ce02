import test_tabs { css, open_tab }
import ../rules/fixtures { catalog_of, item, link }
import ../rules/links { Link }
import ../sample
import ../steps { open_with, store_catalog }

with test_tabs

test "each machine counts its answers, and its manual says what to order" {
  tab = open_tab("/machines")
  expect tab.texts(css(".coverage")).map(text => text.replace(" answered", ""))
    == ["8 of 8", "8 of 8", "5 of 6", "5 of 6", "6 of 6"]
  tab.click(css(".fleet b", text: "RT-5"))
  expect tab.texts(css(".today")) == [
    "4 × 77-0901 + 4 × 77-0902 + 8 × 90-0820 for $80.40",
    "Nothing to order",
    "71-9000 + 71-9012 for $61.15",
    "64-0820 + 64-0821 for $16.20",
    "20-6204 for $8.75",
    "24-1100 for $5.60",
  ]
}

test "a new machine gets the links for all machines, and not a deleted namesake's" {
  tab = open_tab("/machines?model=SB-24")
  tab.click("Edit machine")
  tab.click("Delete")
  tab.click("Add a machine")
  tab.type("Model code", "SB-24")
  tab.type("Name", "Sweeper")
  tab.paste("Numbers in its manual", "33-1075, 12-0448,")
  tab.click("Save")
  expect tab.texts(css(".today")) == ["Nothing to order", "2 × 12-0451 for $32.80"]
}

test "a form that was left open doesn't overwrite another tab's change" {
  (slow, quick) = (open_tab("/machines"), open_tab("/machines"))
  slow.click("Edit machine")
  quick.click("Edit machine")
  quick.type("Name", "Lawn tractor")
  quick.click("Save")
  slow.type("Years made", "1987")
  slow.click("Save")
  expect slow.has_text(css("dialog .alert"), "changed in another tab")
  expect quick.is_visible("Lawn tractor")
}

test "Enter on an unknown number leaves the manual as it was, and the form open" {
  tab = open_tab("/machines?model=GT-12")
  tab.click("Edit machine")
  tab.type("Numbers in its manual", "77-0903")
  tab.press("enter")
  expect tab.is_visible("Left out as not in the catalog: 77-0903")
  tab.click("Save")
  expect tab.count(css(".today")) == 8
}

test "an unknown number that's still in the field at Save is named as left out" {
  set_time_limit(120s)
  tab = open_tab("/machines?model=GT-12")
  tab.click("Edit machine")
  tab.type("Numbers in its manual", "99-9999")
  tab.click("Save")
  expect tab.has_text(css("body"), "Left out as not in the catalog: 99-9999")
}

test "only an order that goes round a stricter link is marked to check the fit" {
  var catalog = sample.catalog()
  catalog.links.push(Link { id: 100, original: "52-7740", replacement: :set([item(2, "52-7701")]) })
  tab = open_tab("/machines?model=RM-30")
  expect tab.count(css(".fit-mark")) == 0
  store_catalog(tab, catalog)
  expect tab.texts(css("tr:has(.fit-mark) :is(a, .today)"))
    == ["52-7740", "2 × 52-7701 for $26.20 Check the fit"]
}

test "a manual's table follows a new order of its numbers or of a set, and sorts by its lists" {
  var catalog = catalog_of("BCD", [link("A", :set([item(1, "C"), item(1, "D")]))])
  tab = open_with(catalog, "/machines?model=N")
  catalog.links[0].replacement = :set([item(1, "D"), item(1, "C")])
  store_catalog(tab, catalog)
  expect tab.texts(css(".today")) == ["D + C for $2.00", "B for $1.00"]
  if each(false, true) {
    catalog.models["N"].manual.reverse()
    store_catalog(tab, catalog)
  } else {
    tab.click("To order")
  }

  expect tab.texts(css(".today")) == ["B for $1.00", "D + C for $2.00"]
}
