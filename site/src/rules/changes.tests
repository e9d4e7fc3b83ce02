import json
import ../sample
import ./checks { read_catalog }
import ./fixtures { Knot, Pick, Tangle, catalog_of, item, link }
import ./price_list { read_price_list }
import ./price_updates { going_off_sale }

fn small() -> Catalog {
  catalog_of("CD", [link("A", :adapted("C", item(1, "D")), only: ["M"])])
}

fn refusal(change: Change) -> Text {
  _ = changed(small(), change) catch refused { return refused.message }
  "accepted"
}

test "the sample passes every check" { check_catalog(sample.catalog()) }

test "a new part can't be mistaken for an old one" {
  part = Part { name: "Pin", is_on_sale: true }
  expect refusal(:save_part("-a-", part, none)) == "The catalog already has A."
  expect refusal(:save_part("--", part, none)) == "A part number needs a letter or a digit."
  expect refusal(:save_part("1,2", part, none)) == "A part number can't have a comma."
  expect refusal(:save_part("ÖA", part, none)) == "accepted"
}

// A catalog may have been saved with both, and refusing it would lock its editor out.
test "numbers that only differ by case beyond A to Z can be read, but not added" {
  part = Part { name: "Pin", is_on_sale: true }
  var catalog = changed(small(), :save_part("Ö1", part, none))
  expect changed(catalog, :save_part("ö1", part, none)) fails _
  catalog.parts["ö1"] = part
  expect read_catalog(json.encode(catalog)) == catalog
  expect exact_part(catalog, "Ö1") == "Ö1" and exact_part(catalog, "ö1") == "ö1"
}

test "a link needs real and different parts, and a real machine" {
  expect refusal(:save_link(link("A", :one_way("A")), none)) == "A can't replace itself."
  expect refusal(:save_link(link("A", :adapted("B", item(1, "B"))), none))
    == "B is in the link twice."
  expect refusal(:save_link(link("A", :one_way("Z")), none)).starts_with("Z isn't in the catalog.")
  expect refusal(:save_link(link("A", :one_way("B"), only: ["X"]), none))
    == "There's no machine called X."
  expect refusal(:save_link(small().links[0], none)).starts_with("That link is already")
}

test "a link that a file has once for each machine can be edited" {
  twins = [link("A", :one_way("B"), only: ["M"]), link("A", :one_way("B"), only: ["N"])]
  catalog = read_catalog(json.encode(catalog_of("B", twins)))
  noted = Link { ..catalog.links[0], note: "Grease it." }
  expect changed(catalog, :save_link(noted, catalog.links[0])).links == [noted, catalog.links[1]]
}

test "a part can only be deleted once nothing refers to it" {
  number = each("B", "D")
  expect refusal(:remove_part(number))
    == "{number} can't be deleted while a link or a manual has it."
  expect changed(small(), :remove_part("E")).parts.keys().join("") == "ABCDF"
}

test "a link whose only machine is deleted applies to none" {
  expect changed(small(), :remove_model("M")).links[0].scope == :only([])
}

test "a form that was opened before someone else's change doesn't overwrite it" {
  (part, model) = (Part { name: "Old", is_on_sale: true }, Model { name: "Old" })
  stale = Link { ..small().links[0], note: "Old" }
  expect refusal(:save_part("C", part, part)) == changed_elsewhere.message
  expect refusal(:save_model("M", model, model)) == changed_elsewhere.message
  expect refusal(:save_link(link("A", :one_way("B")), stale)) == changed_elsewhere.message
  expect refusal(:remove_link(stale)) == changed_elsewhere.message
}

test "a new link gets an id of its own after a deletion" {
  var catalog = changed(small(), :save_link(link("A", :one_way("B")), none))
  catalog = changed(catalog, :remove_link(catalog.links[0]))
  catalog = changed(catalog, :save_link(link("A", :one_way("E")), none))
  expect catalog.links.map(it => it.id) == [2, 3]
}

test "a batch is made only once all of its losses have been shown" {
  loss = Loss { model: "M", number: "A" }
  expect refusal(:discontinue(["D"], [])) == changed_elsewhere.message
  expect refusal(:discontinue(["D"], [Loss { ..loss, model: "N" }])) == changed_elsewhere.message
  after = changed(small(), :discontinue(["D"], [loss]))
  expect after.is_on_sale("C") and not after.is_on_sale("D")
}

fn pasted(text: Str, shown: List<Loss> = [], over: Catalog = small()) -> Change {
  :price_list(read_price_list(over, text).updates, shown)
}

test "a price list changes the prices and the sale of its own parts, and nothing else" {
  var expected = small()
  expected.parts["A"].cents = 999
  expected.parts["C"].cents = 120_450
  expected.parts["D"].is_on_sale = false
  change = pasted("A 9.99\nB NLA\nC 1,204.5\nD NLA\nZ 1", shown: [Loss { model: "M", number: "A" }])
  expect json.encode(changed(small(), change)) == json.encode(expected)
}

test "a price list is refused whole until all of its losses have been shown" {
  expect refusal(pasted("C 2\nD NLA")) == changed_elsewhere.message
  expect refusal(pasted("D NLA", shown: [Loss { model: "N", number: "A" }]))
    == changed_elsewhere.message
}

test "a price list is refused if one of its parts changed since the preview, and not another" {
  var earlier = small()
  earlier.parts["C"].cents = 50
  earlier.parts["Z"] = earlier.parts["C"]
  expect refusal(pasted("D 2\n{each("C", "Z")} 2", over: earlier)) == changed_elsewhere.message
  expect refusal(pasted("D 2", over: earlier)) == "accepted"
}

// The preview leaves the prices out of its search, so that typing one doesn't start it again.
test "a price list loses just what a batch of its NLA parts would" (tangle: Tangle, gone: Pick) {
  catalog = tangle.catalog()
  rows = catalog.parts.keys()
    .map(it => if it == catalog.parts.key_at(gone) { "{it} NLA" } else { "{it} 0" })
  updates = read_price_list(catalog, rows.join("\n")).updates
  shown = losses(catalog, without(catalog, going_off_sale(updates)))
  expect losses(catalog, changed(catalog, :price_list(updates, shown))) == shown
}

// What an editor might try. The names include twins of the catalog's own, and some that won't do.
type Edit =
  | part(name: Pick, is_new: Bool, is_on_sale: Bool)
  | machine(name: Pick, is_new: Bool, manual: List<Pick>)
  | link(knot: Knot, over: Pick?)
  | delete_part(Pick)
  | delete_machine(Pick)
  | delete_link(Pick)
  | batch(List<Pick>)
  | prices(List<(Pick, u32?)>)

const part_names: List<Text> = ["C", "F", "G", "f-", " H", "Ö\"1"]
const machine_names: List<Text> = ["M", "N", "P", "m.", "Q,", "-"]

fn Edit.change(self, catalog: Catalog) -> Change? {
  match self {
    :part(name, is_new, is_on_sale) => {
      was: Part? = if is_new { none } else { catalog.parts.get(part_names[name]) }
      :save_part(part_names[name], Part { name: "Pin", is_on_sale }, was)
    }
    :machine(name, is_new, manual) => {
      was: Model? = if is_new { none } else { catalog.models.get(machine_names[name]) }
      model = Model { name: "Tiller", manual: manual.map(pick => part_names[pick]) }
      :save_model(machine_names[name], model, was)
    }
    :link(knot, over) => :save_link(knot.link(), catalog.links.get(over else -1))
    :delete_part(name) => :remove_part(part_names[name])
    :delete_machine(name) => :remove_model(machine_names[name])
    :delete_link(at) => :remove_link(try catalog.links.get(at))
    :batch(picks) => {
      batch = picks.map(pick => part_names[pick])
      :discontinue(batch, losses(catalog, without(catalog, batch)))
    }
    :prices(rows) => {
      lines = rows.map(((pick, price)) => "{part_names[pick]} {price.map(it => "{it}") else "NLA"}")
      updates = read_price_list(catalog, lines.join("\n")).updates
      :price_list(updates, losses(catalog, updated(catalog, updates)))
    }
  }
}

// The saved catalog is read like a file, so one that broke a check would be lost at the next
// reload.
test "whatever edits are accepted, the catalog reads back" (knots: List<Knot>, edits: List<Edit>) {
  var catalog = small()
  for attempt in knots.map(knot => Edit.link(knot, none)) + edits {
    catalog = changed(catalog, attempt.change(catalog) else continue) catch _ { continue }
    expect read_catalog(json.encode(catalog)) == catalog
  }
}

test "each link that a file can have can be edited, and nothing else changes" (tangle: Tangle) {
  allowed = tangle.catalog().links.filter(it => Set.of(it.parts()).size == it.parts().size)
  catalog = read_catalog(json.encode(catalog_of("", allowed + allowed)))
  for at, was in catalog.links {
    var expected = copy catalog
    expected.links[at] = Link { ..was, note: "Grease it.", scope: :only(["N"]) }
    expect changed(catalog, :save_link(expected.links[at], was)) == expected
  }
}

test "an edit can't turn one link into a copy of another" {
  catalog = catalog_of("", [link("A", :one_way("B")), link("A", :one_way("C"))])
  expect changed(catalog, :save_link(catalog.links[0], catalog.links[1])) fails _
}
