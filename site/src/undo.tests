import json
import random
import test_tabs { BrowserTab, css, open_tab, wait }
import ./quote_steps {
  add_rows, open_deck, open_quote, saved_quotes, start_quote, store_quotes_text,
}
import ./rules/fixtures { catalog_of }
import ./rules/impact { without }
import ./sample
import ./steps {
  apply_price, click_all, enter, has_saved, open_with, order_on, paste_prices, rename_part,
  saved_catalog, start_cable_set, store_catalog, store_catalog_text, total_on,
}

with test_tabs

fn question(tab: BrowserTab) -> Text { tab.texts(css(".confirm :is(h2, p)")).join(" ") }

fn asking_about(change: Str) -> Text {
  "Undo {change}? Your latest change was to a quote. Undo won't touch the quote, and would take back this change to the catalog."
}

test "after a change to a quote, Undo asks first and names what it would take back" {
  set_time_limit(120s)
  tab = open_quote()
  add_rows(tab, "12-0448\n45-0310")
  apply_price(tab, "12-0451 17")
  click_all(tab, ["Quotes", "Deck rebuild", "Remove line 2", "Undo"])
  expect total_on(tab) == "Total $34.00"
  expect question(tab) == asking_about("the price list for 12-0451")
  tab.click("Cancel")
  expect total_on(tab) == "Total $34.00"
  click_all(tab, ["Undo", "Undo it"])
  expect order_on(tab) == "2 × 12-0451" and total_on(tab) == "Total $32.80"
  expect tab.is_visible("Undid the price list for 12-0451")
  tab.click("Redo")
  expect total_on(tab) == "Total $34.00" and tab.is_visible("Redid the price list for 12-0451")
  tab.click("Undo")
  expect total_on(tab) == "Total $32.80" and question(tab) == ""
}

test "Undo asks on any screen, but only until the catalog is changed again" {
  set_time_limit(120s)
  tab = open_tab("/parts")
  rename_part(tab, "Belt")
  tab.click("12-0448")
  tab.click(css(".machine b", text: "GT-12"))
  tab.click("Add to quote")
  tab.type("Name", "Belts")
  click_all(tab, ["Add", "Undo"])
  expect question(tab) == asking_about("the change to 12-0451")
  tab.click("Cancel")
  apply_price(tab, "62-0451 24")
  expect tab.is_visible("$24.00")
  tab.click("Undo")
  expect tab.is_visible("Undid the price list for 62-0451") and question(tab) == ""
  expect tab.is_visible("$22.80") and tab.is_visible("Belt")
}

// Makes one change of this kind, and returns what it should be called.
fn change_catalog(tab: BrowserTab, kind: Str) -> Text {
  match kind {
    "new part" => {
      click_all(tab, ["Parts", "Add a part"])
      tab.type("Number", "00-1")
      enter(tab, "Name", "Grease")
      "the addition of 00-1"
    }
    "old part" => {
      _ = change_catalog(tab, "new part")
      click_all(tab, ["Edit 00-1", "Delete"])
      "the deletion of 00-1"
    }
    "machine" => {
      click_all(tab, ["Machines", "Edit machine"])
      enter(tab, "Name", "Lawn tractor")
      "the change to the GT-12"
    }
    "old machine" => {
      click_all(tab, ["Machines", "Edit machine", "Delete"])
      "the deletion of the GT-12"
    }
    "link" => {
      click_all(tab, ["Links", "Edit 12-0448 to 2 × 12-0451"])
      enter(tab, "Part 1 quantity", "3")
      "the change to the link from 12-0448 to 3 × 12-0451"
    }
    "old link" => {
      click_all(tab, ["Links", "Edit 27-3300 to 27-3390", "Delete"])
      "the deletion of the link from 27-3300 to 27-3390"
    }
    "batch" => {
      click_all(tab, ["Discontinue", "Try it: a supplier closes", "Leave them without an answer"])
      tab.click("Discontinue 3 parts")
      "the discontinuing of 12-0451, 18-5520, 73-4419"
    }
    "prices" => {
      paste_prices(tab, "12-0451 1\n62-0451 1\n18-5520 1\n68-5525 1\n68-5530 1")
      tab.click("Apply to 5 parts")
      "the price list for 12-0451, 62-0451, 18-5520 and 2 more"
    }
    else => {
      click_all(tab, ["Catalog file", "Start empty", "Replace"])
      "the replacement of the whole catalog"
    }
  }
}

test "Undo and Redo name each kind of change, even if they can't be saved" {
  set_time_limit(300s)
  kinds = "new part, old part, machine, old machine, link, old link, batch, prices, file"
  for kind in kinds.split_text(", ") {
    tab = open_tab("/", browser: kind)
    name = change_catalog(tab, kind)
    tab.set_storage_full(true)
    tab.click("Undo")
    expect tab.is_visible("Undid {name}. That change couldn't be saved in this browser.")
    tab.click("Redo")
    expect tab.is_visible("Redid {name}")
    tab.close()
  }
}

fn catalog_text(tab: BrowserTab) -> Text { saved_catalog(tab) else json.encode(sample.catalog()) }

// Changes the quote that's open, and leaves it or another like it under the same name.
fn change_quote(tab: BrowserTab, way: Int) {
  match way {
    0 => add_rows(tab, "45-0310")
    1 => tab.type("Machine", if tab.value("Machine") == "GT-12" { "GT-16" } else { "GT-12" })
    else => {
      click_all(tab, ["Delete quote", "Delete"])
      start_quote(tab, "Deck rebuild", "GT-12")
    }
  }
}

test "in any session, Undo asks just after a quote's change, and does what it names" {
  set_time_limit(300s)
  var rng = random.new(each(0..4))
  tab = open_quote()
  numbers = sample.catalog().parts.keys()

  // The catalog after each change, with that change's name. It's now at the `current` one.
  var versions = [(catalog_text(tab), Text(""))].list(), current = 0, is_quote_latest = true
  for step in 0..30 {
    wait(1m)  // The notices go.
    quotes = saved_quotes(tab)
    match rng.below(10) {
      0 | 1 => {
        apply_price(tab, "{numbers[step]} 1234")
        versions.truncate(current + 1)
        versions.push((catalog_text(tab), "the price list for {numbers[step]}"))
        (current, is_quote_latest) = (current + 1, false)
      }
      2 | 3 => {
        click_all(tab, ["Quotes", "Deck rebuild"])
        change_quote(tab, rng.below(3))
        is_quote_latest = true
        continue
      }

      // Saving a part or a name as it was changes nothing, and nor does a name that's refused.
      4 => click_all(tab, ["Parts", "Edit 12-0451", "Save"])
      5 => {
        click_all(tab, ["Quotes", "Deck rebuild"])
        enter(tab, "Name", ["Deck rebuild ", " "][rng.below(2)])
      }
      6 if current + 1 < versions.size => {
        tab.click("Redo")
        (current, is_quote_latest) = (current + 1, false)
        expect tab.is_visible("Redid {versions[current].1}")
      }
      _ if current > 0 => {
        name = copy versions[current].1
        tab.click("Undo")
        expect question(tab) == if is_quote_latest { asking_about(name) } else { "" }
        is_agreed = not is_quote_latest or rng.below(2) == 0
        if is_quote_latest {
          tab.click(if is_agreed { "Undo it" } else { "Cancel" })
        }

        expect tab.is_visible("Undid {name}") == is_agreed
        if is_agreed { (current, is_quote_latest) = (current - 1, false) }
      }
      else => expect tab.is_disabled("Undo")
    }

    expect catalog_text(tab) == versions[current].0 and saved_quotes(tab) == quotes
  }
}

test "an edit that changes nothing isn't the latest change, and Redo doesn't ask" {
  set_time_limit(120s)
  tab = open_quote()
  for row in ["12-0451 17", "62-0451 24"] { apply_price(tab, row) }
  click_all(tab, ["Quotes", "Deck rebuild"])
  for name in ["Deck rebuild ", " "] { enter(tab, "Name", name) }
  tab.click("Undo")
  expect tab.is_visible("Undid the price list for 62-0451")
  add_rows(tab, "45-0310")
  wait(1m)
  click_all(tab, ["Parts", "Edit 12-0451", "Save", "Undo"])
  expect question(tab) == asking_about("the price list for 12-0451")
  click_all(tab, ["Cancel", "Redo"])
  expect tab.is_visible("Redid the price list for 62-0451")
}

test "giving up quotes that can't be read is a change to them, but another tab's change isn't" {
  set_time_limit(120s)
  tab = open_tab("/")
  for row in ["12-0451 17", "62-0451 24"] { apply_price(tab, row) }
  other = open_quote()
  click_all(tab, ["Quotes", "Undo"])
  expect tab.is_visible("Deck rebuild") and tab.is_visible("Undid the price list for 62-0451")
  other.close()
  store_quotes_text(tab, "\{")
  click_all(tab, ["Replace them…", "Replace", "Undo"])
  expect question(tab) == asking_about("the price list for 12-0451")
}

test "nothing is undone if another tab saves during Undo's question" {
  set_time_limit(120s)
  tab = open_tab("/")
  apply_price(tab, "12-0451 17")
  start_quote(tab, "Belts", "GT-12")
  tab.click("Undo")
  elsewhere = catalog_text(tab).replace("1700", "1800")
  store_catalog_text(tab, elsewhere, is_heard: each(false, true))
  tab.click("Undo it")
  expect catalog_text(tab) == elsewhere and tab.has_text(css("body"), "changed in another tab")
}

test "Undo doesn't erase a change that this tab hasn't heard of" {
  tab = open_tab("/parts")
  rename_part(tab, "Belt")
  elsewhere = without(sample.catalog(), ["49-2210"])
  store_catalog(tab, elsewhere, is_heard: false)
  if each(false, true) { rename_part(tab, "Belts", number: "12-0448") }

  tab.click("Undo")
  expect has_saved(tab, elsewhere)
  expect tab.is_disabled("Undo")
}

test "Undo goes back 50 changes, and no further" {
  set_time_limit(300s)
  tab = open_with(catalog_of("A", []), "/parts")
  for count in 1..=51 { rename_part(tab, "Name {count}", number: "A") }
  for _ in 0..50 { tab.click("Undo") }
  expect tab.is_disabled("Undo") and tab.is_visible("Name 1")
}

test "a quote's changes neither join the catalog's Undo nor clear it" {
  deck = open_deck()
  tab = open_tab("/machines")
  click_all(tab, ["Edit machine", "Delete"])
  deck.click("Remove line 1")
  tab.click("Undo")
  expect total_on(deck) == "Total $75.40" and deck.is_disabled("Undo")
}

test "Undo names a new link and a new machine, skips a refusal, and a change ends Redo" {
  set_time_limit(120s)
  tab = open_tab("/machines")
  tab.click("Add a machine")
  tab.type("Model code", "gt12")
  enter(tab, "Name", "Tractor")
  expect tab.is_visible("The catalog already has the GT-12.")
  enter(tab, "Model code", "XT-1")
  start_cable_set(tab)
  click_all(tab, ["Save", "Undo"])
  expect tab.is_visible("Undid the addition of the link from 52-7740 to 2 × 52-7701")
  tab.click("Undo")
  expect tab.is_visible("Undid the addition of the XT-1")
  expect tab.is_disabled("Undo") and tab.is_enabled("Redo")
  apply_price(tab, "12-0451 17")
  expect tab.is_disabled("Redo")
}
