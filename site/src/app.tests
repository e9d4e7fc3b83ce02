import test_tabs { BrowserTab, css, open_tab }
import ./quote_steps { add_rows, open_deck }
import ./sample
import ./steps { click_all, open_with_text, rename_part, store_catalog }

with test_tabs

test "an address that leads nowhere offers a way back" {
  expect open_tab("/nowhere").is_visible("Look up a number")
}

test "every screen says what's missing from an empty catalog, and Undo brings it all back" {
  tab = open_tab("/")
  tab.click("Catalog file")
  tab.click("Start empty")
  tab.click("Replace")
  expect tab.is_visible("There are no machines yet.")
  for section in ["Quotes", "Parts", "Links", "Machines"] {
    tab.click(section)
    expect tab.is_visible("There are no {section.lower_ascii()} yet.")
  }

  tab.click("Undo")
  expect tab.count(css(".coverage")) == 5
}

test "a saved catalog that can't be read isn't passed off as the sample" {
  tab = open_with_text("\{", "/")
  expect tab.has_text(css(".alert"), "can't be read")
}

test "a change that can't be saved isn't called saved" {
  tab = open_tab("/parts")
  is_full = each(false, true)
  tab.set_storage_full(is_full)
  rename_part(tab, "Belt")
  expect tab.is_visible("Saved 12-0451") == not is_full
}

// Checks each list that's given in one line here, and returns how many of them have the part.
fn marked_lists(tab: BrowserTab, unpriced: Str) -> Int {
  places = ".today, .ways button, .given, .best, .before, .after, .notes p, dialog .unbroken"
  lists = tab.texts(css(places)).filter(text => text.contains(" for $"))
  expect not lists.is_empty()
  for text in lists {
    list = text.split_text("Today's best is").last() else text
    has_part = list.contains(unpriced)
    expect list.contains("(incomplete)") == has_part
    expect list.contains("{unpriced} (No price)") == has_part
  }

  if tab.count(css(".slip")) == 1 {
    has_part = tab.has_text(css(".slip ul"), unpriced)
    expect tab.has_text(css(".slip ul"), "No price") == has_part
    expect not tab.has_text(css(".slip ul"), "$0.00")
    expect tab.has_text(css(".total"), "incomplete")
      == (has_part or tab.count(css(".left-off")) > 0)
  }

  lists.count(text => text.contains(unpriced))
}

test "on every screen, a list is marked incomplete just if it has a part with no price" {
  set_time_limit(300s)
  unpriced = each("12-0451", "62-0451", "68-5530", "73-4419", "90-0820")
  var catalog = sample.catalog()
  catalog.parts[unpriced].cents = 0
  tab = open_deck()
  store_catalog(tab, catalog)
  add_rows(tab, "18-5520\n12-0451")
  quote = tab.address()
  var marked = marked_lists(tab, unpriced)
  for address in ["/machines", "/parts/12-0451?model=GT-12", "/parts/18-5520?model=GT-12"] {
    tab.visit(address)
    marked += marked_lists(tab, unpriced)
  }

  tab.click("Add to quote")
  marked += marked_lists(tab, unpriced)
  tab.visit("/discontinue")
  tab.click("Try it: a supplier closes")
  marked += marked_lists(tab, unpriced)
  click_all(tab, ["Leave them without an answer", "Discontinue 3 parts"])
  tab.visit(quote)
  expect marked + marked_lists(tab, unpriced) >= 4
}

test "every screen fits a phone" {
  set_time_limit(120s)
  tab = open_tab("/discontinue")
  tab.resize(360, 740)
  tab.click("Try it: a supplier closes")
  expect not tab.overflows_horizontally(css("html"))
  for address in ["/", "/parts/41-2207?model=GT-12", "/parts", "/links", "/machines"] {
    tab.visit(address)
    expect not tab.overflows_horizontally(css("html"))
  }
}

test "a quote and the bar above it fit a window of any width" {
  set_time_limit(120s)
  tab = open_deck()
  add_rows(tab, "9000000000000000000 x 20-6203\n{"Z".repeat(90)}")
  tab.type("Machine", "RM-30")
  for _ in 0..2 {
    for width in [360, 700, 770, 800, 930, 1030] {
      tab.resize(width, 740)
      file = tab.bounding_box("Catalog file")
      expect not tab.overflows_horizontally(css("html")) and file.x + file.width <= F64(width)
    }

    tab.click("Quotes")
  }
}

test "clicking and typing at random breaks nothing" {
  set_time_limit(300s)
  open_tab(each("/parts/41-2207?model=GT-12", "/links", "/discontinue")).run_random_steps(40)
}

test "clicking and typing at random breaks nothing in a quote" {
  set_time_limit(300s)
  tab = open_deck()
  add_rows(tab, "18-5520\nZ")
  tab.type("Machine", each("GT-16", "RM-30"))
  tab.run_random_steps(40)
}

test "clicking and typing at random breaks nothing in a price list" {
  set_time_limit(300s)
  tab = open_tab("/prices")
  tab.paste("Price list", "12-0451 NLA\n49-2210 nla\n62-0451 24\nPart Price")
  tab.run_random_steps(40)
}
