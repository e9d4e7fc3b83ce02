import test_tabs { css, open_tab }
import ./screens/quoting { add_rows, open_deck }

with test_tabs

test "an address that leads nowhere offers a way back" {
  expect open_tab("/nowhere").is_visible("Look up a number")
}

test "every screen says what's missing from an empty catalog, and Undo brings it all back" {
  tab = open_tab("/")
  tab.click("Catalog file")
  tab.click("Start empty")
  tab.click("Replace")
  expect tab.is_visible("There are no machines yet.")
  for section in ["Quotes", "Parts", "Links", "Machines"] {
    tab.click(section)
    expect tab.is_visible("There are no {section.lower_ascii()} yet.")
  }

  tab.click("Undo")
  expect tab.count(css(".coverage")) == 5
}

test "a saved catalog that can't be read isn't passed off as the sample" {
  tab = open_tab("/")
  tab.store(:unsent, "catalog", "\{")
  tab.reload()
  expect tab.has_text(css(".alert"), "can't be read")
}

test "a change that can't be saved isn't called saved" {
  tab = open_tab("/parts")
  is_full = each(false, true)
  tab.set_storage_full(is_full)
  tab.click("Edit 12-0451")
  tab.type("Name", "Belt")
  tab.click("Save")
  expect tab.is_visible("Saved 12-0451") == not is_full
}

test "every screen fits a phone" {
  set_time_limit(120s)
  tab = open_tab("/discontinue")
  tab.resize(360, 740)
  tab.click("Try it: a supplier closes")
  expect not tab.overflows_horizontally(css("html"))
  for address in ["/", "/parts/41-2207?model=GT-12", "/parts", "/links", "/machines"] {
    tab.visit(address)
    expect not tab.overflows_horizontally(css("html"))
  }
}

test "a quote and the bar above it fit a window of any width" {
  set_time_limit(120s)
  tab = open_deck()
  add_rows(tab, "9000000000000000000 x 20-6203\n{"Z".repeat(90)}")
  tab.type("Machine", "RM-30")
  for _ in 0..2 {
    for width in [360, 700, 770, 800, 930, 1030] {
      tab.resize(width, 740)
      file = tab.bounding_box("Catalog file")
      expect not tab.overflows_horizontally(css("html")) and file.x + file.width <= F64(width)
    }

    tab.click("Quotes")
  }
}

test "clicking and typing at random breaks nothing" {
  set_time_limit(300s)
  open_tab(each("/parts/41-2207?model=GT-12", "/links", "/discontinue")).run_random_steps(40)
}

test "nor does it in a quote" {
  set_time_limit(300s)
  tab = open_deck()
  add_rows(tab, "18-5520\nZ")
  tab.type("Machine", each("GT-16", "RM-30"))
  tab.run_random_steps(40)
}

test "nor with a price list" {
  set_time_limit(300s)
  tab = open_tab("/prices")
  tab.paste("Price list", "12-0451 NLA\n49-2210 nla\n62-0451 24\nPart Price")
  tab.run_random_steps(40)
}
