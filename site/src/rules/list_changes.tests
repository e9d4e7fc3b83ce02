import ./catalog { Part }
import ./fixtures { catalog_of, item, link, numbers, webs }
import ./plain

fn pieces_in(given: Answer) -> List<Text>? {
  :found(order) = given else return none
  order.lines.map((part, count) => List.filled(count, part)).flat_map(it => it).sorted()
}

test "the lists that change with a link are those that a search of every chain finds" (seed: Int) {
  for web in webs(seed, 2) {
    var linked = copy web
    for _, edit model in linked.models { model.manual = numbers }
    var unlinked = copy linked
    _ = unlinked.links.remove(0)
    for (before, after) in [(linked, unlinked), (unlinked, linked)] {
      both = ["M", "N"].flat_map(model => numbers.map(number => {
        (
          "{number} on {model}",
          plain.best_list(before, model, number),
          plain.best_list(after, model, number),
        )
      }))

      found = list_changes(before, after).map(it => {
        ("{it.number} on {it.model}", pieces_in(it.before), pieces_in(it.after))
      })

      expect found == both.filter(it => it.1 != it.2)
    }
  }
}

const huge = Int.max_value()

test "where an answer is too large to list, a change to the way that's shown instead is named" {
  overflowing = [link("A", :set([item(huge, "B")])), link("B", :set([item(2, "C")]))].list()
  other_way = [link("A", :one_way("D")), link("D", :one_way("E"))].list()
  before = catalog_of("CF", overflowing + other_way + [link("E", :one_way("F"))])
  after = catalog_of("CF", overflowing + other_way + [link("E", :set([item(2, "F")]))])
  expect list_changes(before, after).map(it => (pieces_in(it.before), pieces_in(it.after)))
    == List.filled(2, (some(List.filled(1, Text("F"))), some(List.filled(2, Text("F")))))
  expect list_changes(before, catalog_of("CF", overflowing)).map(it => it.after)
    == [:too_large, :too_large]
}

fn expect_as_looked_up(guide: Guide, number: Str) {
  expect first_list(guide, number) == match all_orders(guide, number, 1).first() {
    some(order) => :found(order)
    none => if guide.has_answer(number) { :too_large } else { :nothing }
  }
}

test "a first list is the one that Look up shows, among sets that overflow" (seed: Int) {
  for web in webs(seed, 10) {
    var catalog = copy web
    for edit it in catalog.links {
      if edit it.replacement is :set(items) { items[0].quantity = huge }
    }

    for number in numbers { expect_as_looked_up(Guide(catalog, "M"), number) }
  }
}

test "a first list is the one that Look up shows, where the other way is about 500 entries" {
  var catalog =
    catalog_of("C", [link("A", :set([item(huge, "B")])), link("B", :set([item(2, "C")]))])
  var below: Text = "C"
  for at in 1..=502 {
    catalog.parts["K{at}"] = Part { name: "Kit", is_on_sale: false }
    catalog.links.push(link(below, :both_ways("K{at}")))
    below = "K{at}"
  }

  catalog.links.push(link("K{each(498, 499)}", :both_ways("A")))
  guide = Guide(catalog, "M")
  for number in ["A", "K499", "K500", "K501"] { expect_as_looked_up(guide, number) }
}
