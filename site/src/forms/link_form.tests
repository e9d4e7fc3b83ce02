import test_tabs { BrowserTab, css, open_tab, role, wait }
import ../quote_steps { add_rows, start_quote }
import ../rules/catalog { Model }
import ../rules/fixtures { catalog_of, item, link, numbers, webs }
import ../steps {
  add_to_batch, click_all, fill_part, open_new_link, open_with, order_on, store_catalog,
}

with test_tabs

test "a link can't be saved without its adapter or its machines, and then mends a dead end" {
  tab = open_new_link("331075", "With adapter")
  fill_part(tab, "New part", "66-2350")
  tab.click("Only for some machines")
  tab.click("Save")
  expect tab.is_visible("Choose a part for each field.")
  fill_part(tab, "Adapter", "24-1100")
  tab.type("Adapter quantity", "2")
  tab.click("Save")
  expect tab.is_visible("Choose at least one machine.")
  tab.click("RT-5")
  expect tab.texts(css(".effect")) == ["Saving would give an answer to 33-1050 on the RT-5."]
  tab.click("Save")
  tab.visit("/parts/33-1050?model=RT-5")
  expect tab.texts(css(".slip li b")) == ["1 × 66-2350", "2 × 24-1100"]
}

test "a set keeps each quantity with its part when a row is removed" {
  tab = open_new_link("52-7740", "Set")
  tab.click("Add to the set")
  for at, number in ["52-7701", "49-2210", "45-0319"] {
    fill_part(tab, "Part {at + 1}", number)
    tab.type("Part {at + 1} quantity", "{at + 2}")
  }

  tab.click("Remove part 2")
  tab.click("Add to the set")
  tab.click("Save")
  tab.visit("/parts/52-7740?model=RM-30")
  expect tab.texts(css(".slip li b")) == ["2 × 52-7701", "4 × 90-1030", "8 × 90-1031"]
}

test "a link is followed in reverse once it's changed to work both ways" {
  tab = open_tab("/links")
  tab.click("Edit 52-7701 to 52-7740")
  tab.click(role(:radio, "Both ways"))
  tab.click("Save")
  tab.visit("/parts/52-7740?model=RM-30")
  expect tab.texts(css(".slip li b")) == ["1 × 52-7701"]
}

test "a link says who depends on it before it's deleted, and Undo brings it back" {
  tab = open_tab("/links")
  tab.click("Edit 41-2207 to 41-2207B")
  expect tab.texts(css(".effect"))
    == ["Deleting would leave no answer for 41-2207 on the GT-12, 41-2207 on the RM-30."]
  tab.click("Delete")
  expect tab.count(css("tbody .badge")) == 21
  tab.click("Undo")
  expect tab.count(css("tbody .badge")) == 22
}

test "a link's form counts the plain link that its adapter would rule out" {
  tab = open_new_link("45-0312", "With adapter")
  fill_part(tab, "New part", "75-0312")
  fill_part(tab, "Adapter", "52-7740")
  tab.click("Only for some machines")
  tab.click("GT-12")
  expect tab.texts(css(".effect")) == ["Saving would leave no answer for 45-0310 on the GT-12."]
}

// All that the form says of `doing`, which is "saving" or "deleting".
fn account(tab: BrowserTab, doing: Str) -> List<Text> {
  tab.texts(css(".{doing} :is(.effect, h3, li)"))
}

test "deleting a link names each order that would lose its adapter, and still takes one click" {
  set_time_limit(120s)
  tab = open_tab("/parts/27-3390?model=GT-16")
  tab.click("Add a replacement")
  fill_part(tab, "New part", "71-9000")
  expect account(tab, "saving").is_empty()
  click_all(tab, ["Save", "Edit 27-3390 to 71-9000 with adapter 71-9012"])
  lists = "from 71-9000 + 71-9012 for $61.15 to 71-9000 for $54.25"
  expect account(tab, "deleting") == [
    "Deleting would change 5 orders",
    "27-3300 on the GT-12 {lists}",
    "27-3390 on the GT-16 {lists}",
    "27-3390 on the RM-30 {lists}",
    "27-3300 on the RT-5 {lists}",
    "27-3390 on the SB-24 {lists}",
  ]
  expect account(tab, "saving").is_empty()
  tab.click("Delete")
  expect tab.texts(css(".slip li b")) == ["1 × 71-9000"]
}

test "saving and deleting each name their own orders, and the lines that they take off a quote" {
  set_time_limit(120s)
  tab = open_tab("/")
  start_quote(tab, "Belts", "GT-12")
  add_rows(tab, "12-0448")
  click_all(tab, ["Links", "Edit 12-0448 to 2 × 12-0451"])
  tab.type("Part 1 quantity", "3")
  expect account(tab, "saving") == [
    "Saving would change 2 orders",
    "12-0448 on the GT-12 from 2 × 12-0451 for $32.80 to 3 × 12-0451 for $49.20",
    "12-0448 on the GT-16 from 2 × 12-0451 for $32.80 to 3 × 12-0451 for $49.20",
    "Saving would take 1 line off a quote's order",
    "Belts for the GT-12 Line 1 (12-0448) would be out of date.",
  ]
  tab.type("Part 1 quantity", "2")
  tab.type("Note for customers", "Always as a pair.")
  expect account(tab, "saving").is_empty()
  expect account(tab, "deleting") == [
    "Deleting would leave no answer for 12-0448 on the GT-12, 12-0448 on the GT-16.",
    "Deleting would change 2 orders",
    "12-0448 on the GT-12 from 2 × 12-0451 for $32.80 to Nothing to order",
    "12-0448 on the GT-16 from 2 × 12-0451 for $32.80 to Nothing to order",
    "Deleting would take 1 line off a quote's order",
    "Belts for the GT-12 Line 1 (12-0448) couldn't be supplied.",
  ]
}

test "a note is kept through an edit of its link, and can be changed by itself" {
  set_time_limit(120s)
  tab = open_tab("/parts/12-0448?model=GT-12")
  tab.click("Edit 12-0448 to 2 × 12-0451")
  tab.type("Part 1 quantity", "3")
  tab.click("Save")
  wait(1m)  // The notice covers the button.
  tab.click("Edit 12-0448 to 3 × 12-0451")
  expect tab.value("Note for customers") == "Fit the two as a pair."
  tab.type("Note for customers", " Fit all three. ")
  tab.click("Save")
  expect tab.has_text(css(".chain"), "Fit all three.")
  wait(1m)
  tab.click("Edit 12-0448 to 3 × 12-0451")
  expect tab.value("Note for customers") == "Fit all three."
}

// What the other screens give for each number in a manual, and whether each line is on its order.
data Standing { orders: Map<Text, Text>, lines_on: List<Bool> }

fn standing(tab: BrowserTab) -> Standing {
  var orders = Map<Text, Text>()
  tab.click("Machines")
  for model in ["M", "N"] {
    tab.click(css(".fleet b", text: model))
    for at, order in tab.texts(css(".today")) { orders["{numbers[at]} on the {model}"] = order }
  }

  click_all(tab, ["Quotes", "All six"])
  left_off = tab.texts(css(".left-off .quoted a"))
  Standing { orders, lines_on: numbers.map(number => not left_off.has(number)) }
}

// The same list may come in another order, or by another chain.
fn parts_in(order: Str) -> List<Text> {
  order.cut_text(" for $").0.split_text(" + ").map(part => Text(part)).sorted()
}

test "in any catalog, the form names just what the other screens then show to have changed" {
  set_time_limit(300s)
  seed = each(0..3)
  for turn, web in webs(seed, 2) {
    var catalog = copy web
    for _, edit model in catalog.models { model.manual = numbers[..4] }
    catalog.parts["E"].cents = 0
    tab = open_tab("/", browser: "{turn}")
    store_catalog(tab, catalog)
    start_quote(tab, "All six", "M")
    add_rows(tab, numbers.join("\n"))

    // Each change starts from the one before, so some lines are off their order already.
    for row in reverse 1..=catalog.links.size {
      before = standing(tab)
      tab.click("Links")
      tab.click(css("tbody tr:nth-child({row}) button"))
      doing = if row % 2 == 0 { "saving" } else { "deleting" }
      tab.click("Only for some machines")
      if tab.count(role(:checkbox, "N")) == 1 { tab.click(role(:checkbox, "N")) }
      named = tab.texts(css(".{doing} li")).map(text => {
        text.replace(" would be out of date.", "").replace(" couldn't be supplied.", "")
      })

      tab.click(if doing == "saving" { "Save" } else { "Delete" })
      expect named == differences(before, standing(tab))
    }

    tab.close()
  }
}

fn differences(before: Standing, after: Standing) -> List<Text> {
  var found = List<Text>()
  for place, was in before.orders {
    now = after.orders[place]
    if parts_in(was) != parts_in(now) { found.push("{place} from {was} to {now}") }
  }

  for at, number in numbers {
    if before.lines_on[at] and not after.lines_on[at] {
      found.push("All six for the M Line {at + 1} ({number})")
    }
  }

  found
}

test "a long account is folded behind its count, names every order, and fits a phone" {
  set_time_limit(120s)
  var catalog = catalog_of("B", [link("A", :one_way("B"))])
  for at in 0..30 { catalog.models["M{at}"] = catalog.models["M"] }
  tab = open_tab("/links")
  store_catalog(tab, catalog)
  tab.resize(360, 740)
  tab.click("Edit A to B")
  expect account(tab, "deleting")[1..] == ["Deleting would change 32 orders"]
  tab.click("Show all 32")
  expect tab.texts(css(".deleting li b")) == catalog.models.keys().map(code => "A on the {code}")
  expect not tab.overflows_horizontally(css("dialog"))
}

test "an account of eight orders is shown whole, and one of nine is folded" {
  count = each(8, 9)
  var catalog = catalog_of("B", [link("A", :one_way("B"))])
  catalog.models = Map()
  for at in 1..=count {
    catalog.models["M{at}"] = Model { name: "Mower", manual: ["A"] }
  }

  tab = open_with(catalog, "/links")
  tab.click("Edit A to B")
  six = List.filled_by(6, at => "A on the M{at + 1}").join(", ")
  expect account(tab, "deleting")[..2] == [
    "Deleting would leave no answer for {six} and {count - 6} more.",
    "Deleting would change {count} orders",
  ]
  if count == 9 {
    expect tab.count(css(".deleting li")) == 0
    tab.click("Show all 9")
  }

  expect tab.texts(css(".deleting button")).join("") == if count == 9 { "Hide all 9" } else { "" }
  expect tab.count(css(".deleting li")) == count
}

test "a link's form goes by the first list, where Machines and a batch go by the answer" {
  set_time_limit(120s)
  var catalog = catalog_of("CF", [
    link("A", :set([item(5_000_000_000_000_000_000, "B")])),
    link("B", :set([item(2, "C")])),
    link("A", :one_way("D")),
    link("D", :one_way("E")),
    link("E", :one_way("F")),
  ])
  catalog.models.retain((code, _) => code == "M")
  tab = open_with(catalog, "/parts/A?model=M")
  expect order_on(tab) == "1 × F"
  tab.click("Machines")
  expect tab.texts(css(".coverage, .today")) == ["1 of 1 answered", "Too large to list"]
  click_all(tab, ["Links", "Edit E to F"])
  expect account(tab, "deleting")
    == ["Deleting would change 1 order", "A on the M from F for $1.00 to Too large to list"]
  click_all(tab, ["Cancel", "Discontinue"])
  add_to_batch(tab, "F")
  expect tab.is_enabled("Discontinue 1 part")
  expect tab.count(css(".difference")) == 0 and tab.count(css(".tile.kept")) == 1
}
