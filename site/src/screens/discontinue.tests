import test_tabs { css, open_tab, role }
import ../rules/fixtures { catalog_of, item, link }
import ../steps { add_to_batch, has_saved, store_catalog }

with test_tabs

test "a batch shows what it would strand and reroute, and changes nothing yet" {
  tab = open_tab("/discontinue")
  tab.click("Try it: a supplier closes")
  expect tab.is_visible("3 machines would be left without an answer: GT-12, GT-16, SB-24")
  expect tab.texts(css(".stranded h3 b")) == ["GT-12", "GT-16", "SB-24"]
  expect tab.texts(css(".difference.lost a")) == ["41-2207", "41-2207B", "18-5520"]
  expect tab.texts(css(".review:first-child .rerouted .before"))
    == ["2 × 12-0451 for $32.80", "18-5520 for $19.75"]
  expect tab.texts(css(".review:first-child .after"))
    == ["Nothing to order", "2 × 62-0451 for $45.60", "68-5525 + 2 × 68-5530 for $18.60"]
  expect tab.texts(css(".later"))[0].ends_with(": 41-2207B, 58-1140, 73-4418, 73-4419")
  expect tab.is_disabled("Discontinue 3 parts")
  tab.visit("/parts/41-2207?model=GT-12")
  expect tab.texts(css(".total b")) == ["$97.70"]
}

test "an accepted batch does what was shown, and is saved" {
  tab = open_tab("/discontinue")
  tab.click("Try it: a supplier closes")
  tab.click("Leave them without an answer")
  tab.click("Discontinue 3 parts")
  tab.visit("/parts/41-2207?model=GT-12")
  tab.reload()
  expect tab.is_visible("Nothing can be ordered in place of 41-2207 for the GT-12.")
  tab.visit("/parts/12-0448?model=GT-12")
  expect tab.texts(css(".slip li b")) == ["2 × 62-0451"]
}

test "sparing the needed parts leaves a batch that's safe, which can be undone and redone" {
  (tab, counter) = (open_tab("/discontinue"), open_tab("/parts/12-0448?model=GT-12"))
  tab.click("Try it: a supplier closes")
  tab.click("Spare the parts that they need")
  expect tab.is_visible("No number in any manual would lose its answer.")
  tab.click("Discontinue 1 part")
  expect counter.texts(css(".slip li b")) == ["2 × 62-0451"]
  tab.click("Undo")
  expect tab.is_visible("Undid the discontinuing of 12-0451")
  expect counter.texts(css(".slip li b")) == ["2 × 12-0451"]
  tab.click("Redo")
  expect counter.texts(css(".slip li b")) == ["2 × 62-0451"]
}

test "the tick lapses when the batch grows" {
  tab = open_tab("/discontinue")
  add_to_batch(tab, "49-2210")
  tab.click("Leave them without an answer")
  expect not tab.is_disabled("Discontinue 1 part")
  add_to_batch(tab, "66-2350")
  expect tab.is_visible("1 machine would be left without an answer: SB-24")
    and tab.is_visible("Loses 2 answers")
  expect tab.is_disabled("Discontinue 2 parts")
}

test "two tabs can't each discontinue one of the last two belts unwarned" {
  (first, second) = (open_tab("/discontinue"), open_tab("/discontinue"))
  add_to_batch(first, "12-0451")
  add_to_batch(second, "62-0451")
  expect not second.is_disabled("Discontinue 1 part")
  first.click("Discontinue 1 part")
  expect second.is_visible("4 machines would be left without an answer: GT-12, GT-16, RM-30, SB-24")
  expect second.is_disabled("Discontinue 1 part")

  second.click("Leave them without an answer")
  second.click("Discontinue 1 part")
  expect first.is_disabled("Undo")
}

test "a tab that missed another's batch can't discontinue the last belt unwarned" {
  tab = open_tab("/discontinue")
  add_to_batch(tab, "62-0451")
  elsewhere = without(sample.catalog(), ["12-0451"])
  store_catalog(tab, elsewhere, is_heard: false)
  tab.click("Discontinue 1 part")
  expect has_saved(tab, elsewhere)
  expect tab.is_visible("4 machines would be left without an answer: GT-12, GT-16, RM-30, SB-24")
}

test "a supplier's list can be pasted, and what's left out of it is named" {
  tab = open_tab("/discontinue")
  tab.paste("Parts to discontinue", "492210\n49-2210, 66 2350\n41-2207\n99-9999\n")
  expect tab.is_visible("Left out as not on sale: 41-2207, 99-9999")
  expect tab.is_disabled("Discontinue 2 parts")
  expect tab.texts(css(".difference.lost a")) == ["33-1075", "49-2210"]
}

test "each tile is colored by what would become of its number" {
  tab = open_tab("/discontinue")
  tab.click("Try it: a supplier closes")
  counts = ["lost", "rerouted", "unanswered", "kept"].map(fate => tab.count(css(".tile.{fate}")))
  expect counts == [3, 6, 2, 23]
}

test "Enter takes a whole number as it's typed, and a name's best match" {
  tab = open_tab("/discontinue")
  add_to_batch(tab, "20-6203")
  expect tab.is_visible("Left out as not on sale: 20-6203")
  expect tab.is_visible("Try it: a supplier closes")
  add_to_batch(tab, "770902")
  add_to_batch(tab, "shear")
  expect tab.is_visible("Remove: 77-0902 Right tine")
    and tab.is_visible("Remove: 49-2210 Shear pin")
  expect tab.is_visible("Discontinue 2 parts")
}

test "Enter after a number and its comma adds nothing more" {
  tab = open_tab("/discontinue")
  add_to_batch(tab, "77-0902,")
  expect tab.is_visible("Discontinue 1 part") and tab.count(role(:alert)) == 0
  add_to_batch(tab, "77-0903,")
  expect tab.is_visible("Discontinue 1 part") and tab.is_visible("Left out as not on sale: 77-0903")
}

test "a number that's still in the field isn't discontinued before it's been shown" {
  set_time_limit(120s)
  tab = open_tab("/discontinue")
  add_to_batch(tab, "77-0901")
  tab.click("Leave them without an answer")
  tab.type("Parts to discontinue", "12-0451")
  tab.press("escape")
  tab.click("Discontinue 1 part")
  expect has_saved(tab, without(sample.catalog(), ["77-0901"]))
  expect tab.value("Parts to discontinue") == "12-0451"
}

test "Tab enters a number in the batch, and goes on to the button" {
  set_time_limit(120s)
  tab = open_tab("/discontinue")
  add_to_batch(tab, "62-0451")
  tab.type("Parts to discontinue", "68-5525")
  tab.press("tab")
  expect tab.is_focused("Discontinue 2 parts")
}

test "an order that goes round a stricter link is marked, whether it's today's or the next" {
  (direct, round) = ("C + D for $2.00", "C + 2 × E for $3.00 Check the fit")
  (on_sale, going, before, after) =
    each(("CDE", "D", direct, round), ("CE", "E", round, "Nothing to order"))
  catalog = catalog_of(on_sale, [
    link("A", :adapted("C", item(1, "D"))),
    link("A", :set([item(1, "B"), item(2, "E")])),
    link("B", :one_way("C")),
  ])
  tab = open_tab("/discontinue")
  store_catalog(tab, catalog)
  add_to_batch(tab, going)
  expect tab.texts(css(".review:first-child :is(.before, .after)")) == [before, after]
}
