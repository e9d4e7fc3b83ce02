import test_tabs { css, open_tab }

with test_tabs

test "a new part is listed, and can be ordered at its price" {
  tab = open_tab("/parts")
  expect tab.is_visible("43 numbers, with 26 on sale")
  tab.click("Add a part")
  tab.type("Number", " 10/77 #2 ")
  tab.type("Name", "Hood latch")
  tab.type("Price in dollars", "4.5")
  tab.click("Save")
  expect tab.is_visible("44 numbers, with 27 on sale")
  tab.click("10/77 #2")
  tab.click(css(".machine b", text: "RT-5"))
  expect tab.texts(css(".slip li b")) == ["1 × 10/77 #2"]
    and tab.texts(css(".total b")) == ["$4.50"]
}

test "a number that's taken is refused, and the form keeps what was typed" {
  tab = open_tab("/parts")
  tab.click("Add a part")
  tab.type("Number", "41 2207")
  tab.type("Name", "Spindle")
  tab.click("Save")
  expect tab.is_visible("The catalog already has 41-2207.") and tab.value("Name") == "Spindle"
  tab.type("Number", "41 2208")
  expect not tab.is_visible("The catalog already has 41-2207.")
  tab.click("Cancel")
  expect tab.is_disabled("Undo")
}

test "a price that makes no sense isn't saved" {
  tab = open_tab("/parts")
  tab.click("Edit 12-0451")
  tab.type("Price in dollars", each("-1", "abc", ""))
  tab.click("Save")
  expect tab.count(css("dialog")) == 1
}

test "a discontinued part can be put back on sale" {
  tab = open_tab("/parts")
  tab.click("Edit 12-0448")
  tab.type("Price in dollars", "30")
  tab.click("It's on sale")
  tab.click("Save")
  tab.visit("/parts/12-0448?model=GT-12")
  expect tab.texts(css(".slip li b")) == ["1 × 12-0448"]
    and tab.texts(css(".total b")) == ["$30.00"]
}

test "a part's form has no way round a batch's preview" {
  tab = open_tab("/parts")
  tab.click("Edit 12-0451")
  expect not tab.is_visible("It's on sale")
  tab.click("Delete")
  expect tab.is_visible("12-0451 can't be deleted while a link or a manual has it.")
}

test "a batch is gathered over several searches, from the ticked parts that are on sale" {
  tab = open_tab("/discontinue")
  for words in ["throttle", "49-2210", "shear"] {
    tab.click("Parts")
    tab.type(css("input[type=search]"), words)
    tab.click(css("thead input[type=checkbox]"))
    tab.click("Discontinue selected…")
  }

  expect tab.is_visible("2 machines would be left without an answer: GT-12, SB-24")
  expect tab.is_disabled("Discontinue 2 parts")
}

test "the table gives a price only for a part that's on sale" {
  tab = open_tab("/parts")
  tab.type(css("input[type=search]"), "throttle")
  expect tab.texts(css("tbody td")).filter(text => not text.is_empty()).join(" | ")
    == "52-7701 | Short throttle cable | Cables | On sale | $13.10 | 52-7740 | Long throttle cable | Cables | Discontinued"
}
