import test_tabs { css, open_tab }
import ../steps { enter }

with test_tabs

test "a number that's typed without its dash opens for the chosen machine" {
  tab = open_tab("/")
  tab.type("Machine", "RM-30 Riding mower")
  tab.type("Part number", "41 2207")
  tab.press("enter")
  expect tab.address() == "/parts/41-2207?model=RM-30"
  expect tab.texts(css(".slip li b")) == ["1 × 73-4412", "1 × 58-1152", "2 × 20-6204"]
}

test "a part can be picked by its name" {
  tab = open_tab("/")
  tab.type("Part number", "twin")
  tab.click(css("[role=option]"))
  expect tab.address() == "/parts/12-0448?model=GT-12"
}

test "a misread number isn't guessed at, but its neighbors are offered" {
  tab = open_tab("/")
  tab.type("Part number", "41-2270")
  tab.press("enter")
  expect tab.is_visible("41-2270 isn't in the catalog")
  tab.click("41-2207")
  expect tab.address() == "/parts/41-2207?model=GT-12"
}

test "the manual follows the chosen machine, and opens its numbers" {
  tab = open_tab("/")
  tab.type("Machine", "RT-5 Rotary tiller")
  expect tab.texts(css(".manual .part-number")).join(" ")
    == "47-0900 33-1050 27-3300 30-0816 20-6203 24-1100"
  tab.click(css(".manual .part-number", text: "30-0816"))
  expect tab.texts(css(".slip li b")) == ["1 × 64-0820", "1 × 64-0821"]
}

test "a search with no letters or digits goes nowhere" {
  tab = open_tab("/")
  tab.type("Part number", each(" ", "..", "."))
  tab.press("enter")
  expect tab.address() == "/"
}

test "the machine stays chosen for the next number" {
  tab = open_tab("/parts/30-0816?model=RT-5")
  tab.click("Look up")
  expect tab.texts(css(".manual strong")) == ["RT-5 Rotary tiller"]
}

test "README.md's example gives the list and the total that it shows" {
  tab = open_tab("/")
  tab.type("Machine", "GT-12")
  enter(tab, "Part number", "41-2207")
  tab.click("Copy the list")
  expect tab.copied() == """
    For 1 × 41-2207 on the GT-12:
    1 × 73-4410 Four-bolt housing, $38.90
    1 × 73-4419 Deck adapter plate, $14.20 (Needed to make it fit: 1 of 1)
    4 × 90-0820 Flange bolt, M8, $2.60 (Needed to make it fit: 4 of 4)
    1 × 58-1152 Spindle shaft, $24.50
    2 × 20-6204 Sealed bearing, $17.50
    Total $97.70
    """
}
