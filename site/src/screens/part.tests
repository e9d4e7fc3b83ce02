import test_tabs { css, open_tab }
import ../rules/catalog { Catalog, Model, Part }
import ../rules/fixtures { catalog_of, item, link }
import ../steps { open_with }

with test_tabs

test "an old number opens on its order, and the chain that led there" {
  tab = open_tab("/parts/41-2207?model=GT-12")
  expect tab.texts(css(".slip li b"))
    == ["1 × 73-4410", "1 × 73-4419", "4 × 90-0820", "1 × 58-1152", "2 × 20-6204"]
  expect tab.texts(css(".slip .cost")) == ["$38.90", "$14.20", "$2.60", "$24.50", "$17.50"]
  expect tab.texts(css(".slip .each")) == ["$0.65 each", "$8.75 each"]
  expect tab.texts(css(".total b")) == ["$97.70"]
  expect tab.texts(css(".stop a")).join(" ")
    == "41-2207 41-2207B 58-1140 73-4410 73-4418 73-4419 90-0820 58-1152 20-6203 20-6204"
  expect tab.texts(css(".stop:has(.badge) a")) == ["73-4418"]
  expect tab.texts(css(".hop .badge"))
    == ["One way", "Set", "With adapter", "Only GT-12, GT-16", "Set", "Both ways"]
}

test "a quantity multiplies all the way down, and outlasts a reload" {
  tab = open_tab("/parts/45-0310?model=GT-16")
  tab.type("How many", "5")
  expect tab.texts(css(".count b")) == ["×5", "×15", "×15", "×15", "×15", "×30"]
  expect tab.texts(css(".count small")) == ["5 × 3", "5 × 3", "15 × 2"]
  tab.reload()
  expect tab.texts(css(".slip li b")) == ["15 × 75-0312", "15 × 90-1030", "30 × 90-1031"]
  expect tab.texts(css(".total b")) == ["$309.75"]
}

test "a quantity that makes no sense orders nothing odd" {
  set_time_limit(120s)
  tab = open_tab("/parts/12-0448?model=GT-12")
  tab.type("How many", each("0", "-3", "1.5", ""))
  expect tab.texts(css(".slip li b")) == ["2 × 12-0451"]
}

test "a quantity that's too large to multiply is refused" {
  tab = open_tab("/parts/12-0448?model=GT-12&quantity=9000000000000000000")
  expect tab.is_visible("There is a replacement, but it's too large to list exactly.")
}

test "no order shows until a machine is chosen, and each machine gets its own" {
  tab = open_tab("/parts/33-1075")
  expect tab.count(css(".slip")) == 0
  expect tab.texts(css(".verdict"))
    == ["2 parts to order", "2 parts to order", "Not listed", "No answer", "1 part to order"]
  tab.click(css(".machine b", text: "SB-24"))
  expect tab.texts(css(".slip li b")) == ["1 × 66-2350"]
  tab.click(css(".machine b", text: "GT-16"))
  expect tab.texts(css(".slip li b")) == ["1 × 66-2300", "1 × 66-2310"]
  tab.click(css(".machine b", text: "RT-5"))
  expect tab.count(css(".slip")) == 0
  expect tab.is_visible("Nothing can be ordered in place of 33-1075 for the RT-5.")
}

// A is in the manuals of M and N, and of none of the others.
fn with_other_machines(count: Int) -> Catalog {
  var catalog = catalog_of("A", [])
  for at in 0..count { catalog.models["X{at}"] = Model { name: "Other mower" } }
  catalog
}

test "many tiles that say Not listed are folded away, except the chosen one" {
  tab = open_with(with_other_machines(23), "/parts/A?model=X7")
  expect tab.texts(css(".machine b")) == ["M", "N", "X7"]
  tab.click("Show 22 not listed")
  expect tab.count(css(".machine")) == 25
  tab.click(css(".machine b", text: "X20"))
  tab.click("Hide 22 not listed")
  expect tab.texts(css(".machine b")) == ["M", "N", "X20"]
  expect tab.texts(css(".slip header p")) == ["For 1 × A on the X20"]
}

test "five tiles that say Not listed aren't folded away, and six are" {
  (others, tiles, folds) = each((5, 7, 0), (6, 2, 1))
  tab = open_with(with_other_machines(others), "/parts/A")
  expect tab.count(css(".machine")) == tiles and tab.count(css(".fold")) == folds
}

test "a part that's only reached by another machine's link comes with a warning" {
  expect open_tab("/parts/66-2350?model=SB-24").count(css(".alert.warning")) == 0
  expect open_tab("/parts/66-2350?model=GT-12")
    .has_text(css(".alert.warning"), "Check that it fits.")
}

test "an unknown number says so, and leads back to the search" {
  tab = open_tab("/parts/00-0000")
  expect tab.is_visible("00-0000 isn't in the catalog")
  tab.click("Look up another number")
  expect tab.is_visible("Follow it")
}

test "a one-way link isn't offered in reverse, and the page says why" {
  tab = open_tab("/parts/52-7740?model=RM-30")
  expect tab.count(css(".slip")) == 0
  expect tab.texts(css(".dead-end li span")) == [
    "52-7740 is discontinued, and no link leads on from it.",
    "Don't order 52-7701 instead. This part replaces it, but that only works one way.",
  ]
}

test "a dead end names the links that are for other machines" {
  expect open_tab("/parts/33-1050?model=RT-5").texts(css(".dead-end li span")) == [
    "33-1050 leads to 33-1075, but 33-1075 has no answer.",
    "The link from 33-1075 to 66-2300 with adapter 66-2310 isn't for this machine. Only GT-12, GT-16 can use it.",
    "The link from 33-1075 to 66-2350 isn't for this machine. Only SB-24 can use it.",
  ]
}

test "another way can be picked, and is only offered where its link applies" {
  tab = open_tab("/parts/18-5520?model=GT-12")
  expect tab.texts(css(".slip li b")) == ["1 × 18-5520"]
  tab.click("68-5525 + 2 × 68-5530 for $18.60")
  tab.type("How many", "3")
  expect tab.texts(css(".slip li b")) == ["3 × 68-5525", "6 × 68-5530"]
  tab.click(css(".machine b", text: "SB-24"))
  expect tab.texts(css(".slip li b")) == ["3 × 18-5520"] and tab.count(css(".ways")) == 0
}

test "a way that only comes back to the same number isn't offered" {
  expect open_tab("/parts/{each("20-6204", "30-0815")}?model=GT-12").count(css(".ways")) == 0
  expect open_tab("/parts/62-0451?model=GT-12").texts(css(".ways button"))
    == ["62-0451 for $22.80", "12-0451 for $16.40"]
}

test "a way that could turn back is offered by the link that goes on" {
  catalog = catalog_of("AC", [link("A", :both_ways("B")), link("B", :one_way("C"))])
  tab = open_with(catalog, "/parts/A?model=M")
  tab.click("C for $1.00")
  expect tab.texts(css(".slip li b")) == ["1 × C"]
  expect tab.texts(css(".stop a")) == ["A", "B", "C"]
  expect tab.texts(css(".node.chosen .part-number")) == ["C", "B", "A"]
}

test "no two buttons read alike" {
  links = [link("A", :one_way("C")), link("A", :one_way("B")), link("B", :one_way("C"))]
  expect open_with(catalog_of("AC", links), "/parts/A?model=M").texts(css(".ways button"))
    == ["A for $1.00", "C for $1.00"]
}

test "a way that was picked for one number isn't picked for the next" {
  tab = open_tab("/parts/62-0451?model=GT-12")
  tab.click("12-0451 for $16.40")
  tab.click(css(".stop a", text: "12-0451"))
  expect tab.texts(css(".slip li b")) == ["1 × 12-0451"]
}

test "the parts that stand in for an adapter are marked on the list" {
  tab = open_tab("/parts/41-2207?model=GT-12")
  expect tab.texts(css(".slip li:has(.badge) b")) == ["1 × 73-4419", "4 × 90-0820"]
}

test "the copied list has the adapter, and any warning" {
  tab = open_tab("/parts/27-3300?model=RT-5&quantity=2")
  tab.click("Copy the list")
  expect tab.copied() == """
    For 2 × 27-3300 on the RT-5:
    2 × 71-9000 Digital ignition module, $108.50
    2 × 71-9012 Two-pin wiring adapter, $13.80 (Needed to make it fit: 2 of 2)
    Total $122.30
    """
  tab.visit("/parts/49-2210?model=RT-5")
  tab.click("Copy the list")
  expect tab.copied() == """
    For 1 × 49-2210 on the RT-5:
    1 × 49-2210 Shear pin, $2.10
    Total $2.10
    49-2210 isn't in the RT-5's manual, and replaces nothing that is. Check that it fits.
    """
}

test "the copied list counts just the pieces that are adapters, and each of those once" {
  catalog = catalog_of("CDF", [
    link("A", :set([item(1, "B"), item(5, "D")])),
    link("B", :adapted("C", item(2, "E"))),
    link("E", :adapted("F", item(3, "D"))),
  ])
  tab = open_with(catalog, "/parts/A?model=M")
  tab.click("Copy the list")
  expect tab.copied() == """
    For 1 × A on the M:
    1 × C Part C, $1.00
    2 × F Part F, $2.00 (Needed to make it fit: 2 of 2)
    11 × D Part D, $11.00 (Needed to make it fit: 6 of 11)
    Total $14.00
    """
}

test "the map marks the chain that's shown, and the links that are for other machines" {
  tab = open_tab("/parts/58-1140?model=RM-30")
  expect tab.texts(css(".node.chosen .part-number")) == ["73-4412", "58-1140"]
  expect tab.texts(css(".node.barred .part-number"))
    == ["73-4410", "73-4419", "4 × 90-0820", "73-4418"]
  tab.click(css(".machine b", text: "GT-12"))
  expect tab.texts(css(".node.barred .part-number")) == ["73-4412"]
  expect tab.texts(css(".joint.barred text")) == ["One way", "RM-30"]
  expect tab.texts(css(".key")) == ["The chain above", "Not taken", "Not for the GT-12"]
  expect tab.bounding_box(css(".node.barred rect")).width > 100.0
  tab.click(css(".node.barred"))
  expect tab.address() == "/parts/73-4412?model=GT-12"
}

test "a dead end can be mended where it's found" {
  tab = open_tab("/parts/52-7740?model=RM-30")
  tab.click("Add a replacement")
  expect tab.value(css("#original")) == "52-7740"
  tab.type("New part", "71-9012")
  tab.press("enter")
  expect tab.texts(css(".slip li b")) == ["1 × 71-9012"]
  expect tab.texts(css(".part-tools tbody a")) == ["52-7701", "52-7740"]
}

test "a single part goes through the same preview as a batch" {
  tab = open_tab("/parts/90-0820")
  tab.click("Discontinue…")
  expect tab.is_visible("3 machines would be left without an answer: GT-12, GT-16, RT-5")
}

test "an address finds its number without the dash" {
  expect open_tab("/parts/412207?model=GT-12").texts(css(".total b")) == ["$97.70"]
}

test "a number with a dot between slashes can be looked up" {
  tab = open_tab("/")
  tab.type("Part number", "41/./2208")
  tab.press("enter")
  expect tab.has_text(css("h1"), "isn't in the catalog")
}

test "each number that's allowed opens from the table, and after a reload" {
  set_time_limit(300s)
  marks: List<Text> = ["/", ".", "..", "%2F", "?", "#", "\\", " "]
  (first, last) = (each("", "../", "./"), each("", "/..", "/"))
  var catalog = Catalog.empty()
  for at, mark in marks {
    catalog.parts["{first}X{at}/{mark}/Y{last}"] = Part { name: "Odd {at}", is_on_sale: true }
  }

  tab = open_with(catalog, "/parts")
  for number, part in catalog.parts {
    tab.click(number)
    tab.reload()
    expect tab.texts(css(".heading .part-number, h1")) == [number, part.name]
    tab.click("Parts")
  }
}
