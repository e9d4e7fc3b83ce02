// What the screens show once an editor has added links that disagree.
import test_tabs { BrowserTab, css, open_tab, role }
import ./rules/catalog { Part }
import ./rules/links { Link }
import ./sample
import ./steps { choose_file, fill_part, open_new_link, store_catalog }

with test_tabs

fn save_for(tab: BrowserTab, model: Str) {
  tab.click("Only for some machines")
  tab.click(model)
  tab.click("Save")
}

// The sample also has a one-way link between these two blades, for all machines.
fn with_blade_adapter() -> BrowserTab {
  tab = open_new_link("45-0312", "With adapter")
  fill_part(tab, "New part", "75-0312")
  fill_part(tab, "Adapter", "68-5530")
  save_for(tab, "GT-12")
  tab
}

test "an adapter for one machine outranks a plain link there, and nowhere else" {
  set_time_limit(120s)
  tab = with_blade_adapter()
  tab.visit("/parts/45-0310?model=GT-12")
  expect tab.texts(css(".slip li b"))
    == ["2 × 75-0312", "2 × 68-5530", "2 × 90-1030", "4 × 90-1031"]
  expect tab.texts(css(".total b")) == ["$45.00"]
  tab.visit("/parts/45-0312?model=GT-12")
  expect tab.texts(css(".slip li b")) == ["1 × 75-0312", "1 × 68-5530"]
  expect tab.texts(css(".total b")) == ["$19.80"] and tab.count(css(".ways")) == 0
  expect tab.texts(css(".joint.ruled_out text")) == ["One way", "Ruled out"]
  expect tab.count(css(".joint.open")) == 0
  expect tab.texts(css(".key"))
    == ["The chain above", "Not taken", "Ruled out, or beyond a link that is"]
  tab.visit("/parts/45-0310?model=GT-16")
  expect tab.texts(css(".slip li b")) == ["3 × 75-0312", "3 × 90-1030", "6 × 90-1031"]
  expect tab.texts(css(".total b")) == ["$61.95"]
  tab.visit("/machines?model=GT-12")
  expect tab.texts(css(".today"))[1]
    == "2 × 75-0312 + 2 × 68-5530 + 2 × 90-1030 + 4 × 90-1031 for $45.00"
}

test "a plain link doesn't hide the loss of an adapter from a batch" {
  tab = with_blade_adapter()
  tab.visit("/parts/68-5530")
  tab.click("Discontinue…")
  expect tab.is_visible("1 machine would be left without an answer: GT-12")
  expect tab.texts(css(".difference.lost a")) == ["45-0310"]
  expect tab.is_disabled("Discontinue 1 part")
  tab.click("Leave them without an answer")
  expect tab.is_enabled("Discontinue 1 part")
}

test "a later plain link doesn't drop an adapter, but a second adapter is another way" {
  set_time_limit(120s)
  tab = open_new_link("27-3390", "One way")
  fill_part(tab, "New part", "71-9000")
  tab.click("Save")
  tab.visit("/parts/27-3390?model=GT-16")
  expect tab.texts(css(".slip li b")) == ["1 × 71-9000", "1 × 71-9012"]
  expect tab.texts(css(".total b")) == ["$61.15"] and tab.count(css(".ways")) == 0

  tab.click("Add a replacement")
  tab.click(role(:radio, "With adapter"))
  fill_part(tab, "New part", "71-9000")
  fill_part(tab, "Adapter", "90-0820")
  tab.click("Save")
  expect tab.texts(css(".ways button"))
    == ["71-9000 + 71-9012 for $61.15", "71-9000 + 90-0820 for $54.90"]
}

test "a set is only offered once it has enough of the adapter" {
  set_time_limit(120s)
  ways: List<Text> = ["18-5520 for $19.75", "68-5525 + 2 × 68-5530 for $18.60"]
  tab = open_new_link("18-5520", "Set")
  fill_part(tab, "Part 1", "68-5525")
  fill_part(tab, "Part 2", "68-5530")
  tab.click("Save")
  tab.visit("/parts/18-5520?model=GT-12")
  expect tab.texts(css(".ways button")) == ways

  tab.click("Edit 18-5520 to 68-5525 + 68-5530")
  tab.type("Part 2 quantity", "2")
  tab.click("Add to the set")
  fill_part(tab, "Part 3", "90-1030")
  tab.click("Save")
  expect tab.texts(css(".ways button")) == ways + ["68-5525 + 2 × 68-5530 + 90-1030 for $20.40"]
}

// The sample also has a link that works both ways between these two belts, for all machines.
test "a one-way link for one machine stops the way back there, and nowhere else" {
  set_time_limit(120s)
  tab = open_new_link("62-0451", "One way")
  fill_part(tab, "New part", "12-0451")
  save_for(tab, "SB-24")
  tab.visit("/parts/12-0451?model=SB-24")
  expect tab.texts(css(".slip li b")) == ["1 × 12-0451"] and tab.count(css(".ways")) == 0
  tab.visit("/parts/62-0451?model=SB-24")
  expect tab.has_text(css(".alert.warning"), "Check that it fits.")
  tab.visit("/parts/12-0451?model=RM-30")
  expect tab.texts(css(".ways button")) == ["12-0451 for $16.40", "62-0451 for $22.80"]
  tab.click("Discontinue…")
  expect tab.is_visible("1 machine would be left without an answer: SB-24")
}

test "a second link doesn't reverse a one-way link, until that one is deleted" {
  set_time_limit(120s)
  tab = open_new_link("52-7740", each("Both ways", "One way"))
  fill_part(tab, "New part", "52-7701")
  expect tab.count(css(".effect")) == 0
  tab.click("Save")
  tab.visit("/parts/52-7740?model=RM-30")
  expect tab.is_visible("Nothing can be ordered in place of 52-7740 for the RM-30.")
  reasons: List<Text> = [
    "The link from 52-7740 to 52-7701 is ruled out by the one-way link from 52-7701 to 52-7740.",
    "Don't order 52-7701 instead. This part replaces it, but that only works one way.",
  ]
  expect tab.texts(css(".dead-end li span")) == reasons

  tab.click("Catalog file")
  tab.click("Download")
  other = open_tab("/parts/52-7740?model=RM-30", browser: "other")
  other.click("Catalog file")
  choose_file(other, tab.downloads()[0].text())
  other.click("Replace")
  other.visit("/parts/52-7740?model=RM-30")
  expect other.texts(css(".dead-end li span")) == reasons

  tab.reload()
  tab.click("Edit 52-7701 to 52-7740")
  expect tab.texts(css(".effect")) == ["Deleting would give an answer to 52-7740 on the RM-30."]
  tab.click("Delete")
  expect tab.texts(css(".slip li b")) == ["1 × 52-7701"]
  expect tab.texts(css(".total b")) == ["$13.10"]
}

test "a set that's just one of the older part doesn't reverse a one-way link" {
  set_time_limit(120s)
  tab = open_new_link("52-7740", "Set")
  fill_part(tab, "Part 1", "52-7701")
  tab.click("Save")
  tab.visit("/parts/52-7740?model=RM-30")
  expect tab.texts(css(".slip li b")).is_empty()
  expect tab.texts(css(".dead-end li span"))[0]
    == "The link from 52-7740 to 52-7701 is ruled out by the one-way link from 52-7701 to 52-7740."

  // Two of them is something that the one-way link doesn't speak of.
  tab.click("Edit 52-7740 to 52-7701")
  tab.type("Part 1 quantity", "2")
  tab.click("Save")
  expect tab.texts(css(".slip li b")) == ["2 × 52-7701"]
}

test "a third cable that works both ways with two others doesn't reverse their one-way link" {
  set_time_limit(120s)
  var catalog = sample.catalog()
  catalog.parts["52-7720"] = Part { name: "Middling throttle cable", is_on_sale: false }
  catalog.links.push(Link { id: 101, original: "52-7720", replacement: :both_ways("52-7740") })
  catalog.links.push(Link { id: 102, original: "52-7720", replacement: :both_ways("52-7701") })
  tab = open_tab("/parts/52-7740?model=RM-30")
  store_catalog(tab, catalog)
  expect tab.texts(css(".slip li b")).is_empty()
  expect tab.texts(css(".dead-end li span"))[0]
    == "The link from 52-7740 to 52-7720 is ruled out by the one-way link from 52-7701 to 52-7740. Further swaps lead on from 52-7720 to 52-7701."
  expect tab.texts(css(".joint.ruled_out text"))
    == ["One way", "Both ways", "Both ways", "Ruled out"]
  tab.visit("/parts/52-7720?model=RM-30")
  expect tab.texts(css(".slip li b")) == ["1 × 52-7701"]
}

test "a part that needs an adapter isn't offered bare by way of a third part" {
  set_time_limit(120s)
  tab = open_new_link("33-1050", "With adapter")
  fill_part(tab, "New part", "66-2350")
  fill_part(tab, "Adapter", "66-2310")
  save_for(tab, "SB-24")
  tab.visit("/parts/33-1050?model=SB-24")
  expect tab.texts(css(".slip li b")) == ["1 × 66-2350", "1 × 66-2310"]
  expect tab.count(css(".ways")) == 0

  tab.visit("/parts/66-2310")
  tab.click("Discontinue…")
  tab.click("Leave them without an answer")
  tab.click("Discontinue 1 part")
  tab.visit("/parts/33-1050?model=SB-24")
  expect tab.is_visible("Nothing can be ordered in place of 33-1050 for the SB-24.")
  tab.visit("/parts/33-1075?model=SB-24")
  expect tab.texts(css(".slip li b")) == ["1 × 66-2350"]
}
