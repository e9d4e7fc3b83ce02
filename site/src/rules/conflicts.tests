import ./fixtures { catalog_of, item, link, lost }
import ./guide { Guide }
import ./impact { are_losses_shown, without }
import ./sparing { harmless_share }
import ./ways { all_orders }

fn lists(catalog: Catalog, number: Str, model: Str = "M") -> List<Text> {
  all_orders(Guide(catalog, model), number, 1)
    .map(order => order.lines.map((part, quantity) => "{quantity}{part}").join(" "))
}

test "a third part doesn't reverse a one-way link, and keeps its own answer" {
  catalog = catalog_of("A", [
    link("A", :one_way("B")),
    link("C", :both_ways("B")),
    link("C", :both_ways("A")),
  ])
  expect lists(catalog, "B").is_empty() and lists(catalog, "C") == ["1A"]
}

test "a third part doesn't drop an adapter on the machine that needs it" {
  catalog = catalog_of("CD", [
    link("A", :one_way("B")),
    link("B", :one_way("C")),
    link("A", :adapted("C", item(2, "D")), only: ["M"]),
  ])
  expect lists(catalog, "A") == ["1C 2D"] and lists(catalog, "B") == ["1C"]
  expect lists(catalog, "A", "N") == ["1C"]
  expect lost(catalog, ["D"]) == ["M A"]
}

test "a swap stands while the part in between is on sale" {
  catalog = catalog_of("BCD", [
    link("A", :one_way("B")),
    link("B", :one_way("C")),
    link("A", :adapted("C", item(1, "D"))),
  ])
  expect lists(catalog, "A") == ["1B", "1C 1D"]
  expect lists(without(catalog, ["B"]), "A") == ["1C 1D"] and lost(catalog, ["B"]).is_empty()
  expect lost(catalog, ["B", "D"]) == ["M A", "N A"]
  expect not are_losses_shown(catalog, without(catalog, ["B", "D"]), [])
  expect harmless_share(catalog, ["B", "D"]) == ["B"]
}

test "a set of one piece is a swap, and is ruled out wherever it comes in a chain" {
  catalog = catalog_of("CD", [
    link("F", :set([item(3, "A")])),
    link("A", :set([item(1, "B")])),
    link("B", :one_way("C")),
    link("A", :adapted("C", item(2, "D"))),
  ])
  expect lists(catalog, "F") == ["3C 6D"]
  expect lists(without(catalog, ["D"]), "F").is_empty()
}

test "a sound way that begins with the same swap is turned away, until it has a straight link" {
  links = [
    link("A", :one_way("B")),
    link("B", :one_way("C")),
    link("B", :one_way("E")),
    link("A", :adapted("C", item(1, "D"))),
  ].list()
  expect lists(catalog_of(each("CE", "E"), links), "A").is_empty()
  expect lists(catalog_of("CE", links + [link("A", :one_way("E"))]), "A") == ["1E"]
}

test "a run is followed however long it is, but not through a part that's on sale" {
  var links = [link("A", :one_way("0")), link("600", :one_way("C"))].list()
  for at in 0..600 { links.push(link("{at}", :one_way("{at + 1}"))) }
  stricter = each(link("C", :one_way("A")), link("A", :adapted("C", item(1, "D"))))
  var catalog = catalog_of("C", links + [stricter])
  guide = Guide(catalog, "M")
  expect not guide.has_answer("A") and guide.has_answer("0")
  catalog.parts["599"] = catalog.parts["C"]
  expect Guide(catalog, "M").has_answer("A")
}

test "further swaps don't go back through the first part, or by a link that can't be followed" {
  links = [
    link("A", :both_ways("B")),
    link("B", :one_way("E")),
    link("A", :one_way("F")),
    link("F", :one_way("C")),
    link("A", :adapted("C", item(1, "D"))),
    link("B", :one_way("C"), only: ["N"]),
  ].list()
  outranked = [link("B", :both_ways("C")), link("C", :one_way("B"))]
  catalog = catalog_of("CE", each(links, links + outranked))
  expect lists(catalog, "A") == ["1E"]
}
