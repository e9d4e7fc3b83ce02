import test_tabs { BrowserTab, css, open_tab, role }

with test_tabs

// Tab closes the list of suggestions, which would cover the next field.
fn enter(tab: BrowserTab, field: Str, number: Str) {
  tab.type(role(:field, field), number)
  tab.press("tab")
}

fn start_link(original: Str, kind: Str) -> BrowserTab {
  tab = open_tab("/links")
  tab.click("Add a link")
  enter(tab, "Old part", original)
  tab.click(role(:radio, kind))
  tab
}

test "a link can't be saved without its adapter or its machines, and then mends a dead end" {
  tab = start_link("331075", "With adapter")
  enter(tab, "New part", "66-2350")
  tab.click("Only for some machines")
  tab.click("Save")
  expect tab.is_visible("Choose a part for each field.")
  enter(tab, "Adapter", "24-1100")
  tab.type("Adapter quantity", "2")
  tab.click("Save")
  expect tab.is_visible("Choose at least one machine.")
  tab.click("RT-5")
  expect tab.texts(css(".effect")) == ["Saving would give an answer to 33-1050 on the RT-5."]
  tab.click("Save")
  tab.visit("/parts/33-1050?model=RT-5")
  expect tab.texts(css(".slip li b")) == ["1 × 66-2350", "2 × 24-1100"]
}

test "a set keeps each quantity with its part when a row is removed" {
  tab = start_link("52-7740", "Set")
  tab.click("Add to the set")
  for at, number in ["52-7701", "49-2210", "45-0319"] {
    enter(tab, "Part {at + 1}", number)
    tab.type("Part {at + 1} quantity", "{at + 2}")
  }

  tab.click("Remove part 2")
  tab.click("Add to the set")
  tab.click("Save")
  tab.visit("/parts/52-7740?model=RM-30")
  expect tab.texts(css(".slip li b")) == ["2 × 52-7701", "4 × 90-1030", "8 × 90-1031"]
}

test "a link is followed in reverse once it's changed to work both ways" {
  tab = open_tab("/links")
  tab.click("Edit 52-7701 to 52-7740")
  tab.click(role(:radio, "Both ways"))
  tab.click("Save")
  tab.visit("/parts/52-7740?model=RM-30")
  expect tab.texts(css(".slip li b")) == ["1 × 52-7701"]
}

test "a link says who depends on it before it's deleted, and Undo brings it back" {
  tab = open_tab("/links")
  tab.click("Edit 41-2207 to 41-2207B")
  expect tab.texts(css(".effect"))
    == ["Deleting would leave no answer for 41-2207 on the GT-12, 41-2207 on the RM-30."]
  tab.click("Delete")
  expect tab.count(css("tbody .badge")) == 21
  tab.click("Undo")
  expect tab.count(css("tbody .badge")) == 22
}

test "a link is found by its adapter, and its row says all that it needs" {
  tab = open_tab("/links")
  tab.type(css("input[type=search]"), "68-5530")
  expect tab.texts(css("tbody td"))[..4].join(" | ")
    == "18-5520 Steel idler pulley | With adapter | 68-5525 with adapter 2 × 68-5530 | Only GT-12, GT-16"
}
