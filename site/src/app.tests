import test_tabs { css, open_tab }

with test_tabs

test "an address that leads nowhere offers a way back" {
  expect open_tab("/nowhere").is_visible("Look up a number")
}

test "every screen says what's missing from an empty catalog, and Undo brings it all back" {
  tab = open_tab("/")
  tab.click("Catalog file")
  tab.click("Start empty")
  tab.click("Replace")
  expect tab.is_visible("There are no machines yet.")
  for section in ["Quotes", "Parts", "Links", "Machines"] {
    tab.click(section)
    expect tab.is_visible("There are no {section.lower_ascii()} yet.")
  }

  tab.click("Undo")
  expect tab.count(css(".coverage")) == 5
}

test "a saved catalog that can't be read isn't passed off as the sample" {
  tab = open_tab("/")
  tab.store(:unsent, "catalog", "\{")
  tab.reload()
  expect tab.has_text(css(".alert"), "can't be read")
}

test "a change that can't be saved isn't called saved" {
  tab = open_tab("/parts")
  is_full = each(false, true)
  tab.set_storage_full(is_full)
  tab.click("Edit 12-0451")
  tab.type("Name", "Belt")
  tab.click("Save")
  expect tab.is_visible("Saved 12-0451") == not is_full
}

test "every screen fits a phone" {
  set_time_limit(120s)
  tab = open_tab("/discontinue")
  tab.resize(360, 740)
  tab.click("Try it: a supplier closes")
  expect not tab.overflows_horizontally(css("html"))
  for address in ["/", "/parts/41-2207?model=GT-12", "/parts", "/links", "/machines"] {
    tab.visit(address)
    expect not tab.overflows_horizontally(css("html"))
  }
}

test "clicking and typing at random breaks nothing" {
  set_time_limit(300s)
  open_tab(each("/parts/41-2207?model=GT-12", "/links", "/discontinue")).run_random_steps(40)
}
