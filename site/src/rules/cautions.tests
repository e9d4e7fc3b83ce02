import ../sample
import ./fixtures { catalog_of, item, link }
import ./guide { Guide, usable_steps }
import ./ways { all_orders }

// The ids of the links that each of A's ways goes round.
fn gone_round(catalog: Catalog, model: Str = "M") -> List<List<Int>> {
  all_orders(Guide(catalog, model), "A", 3)
    .map(order => links_gone_round(catalog, model, order.chain).map(it => it.id))
}

test "an adapter doesn't hide a one-way link, on the machine that has it" {
  catalog = catalog_of("BD", [
    link("A", :adapted("B", item(1, "D"))),
    link("B", :one_way("A"), only: ["M"]),
  ])
  expect gone_round(catalog) == [[2]] and gone_round(catalog, "N") == [[]]
}

test "an adapter counts though it's replaced in its turn, and so does the part that needs it" {
  links = [
    link("A", :adapted("B", item(1, "D"))),
    link("B", :one_way("C")),
    link("D", :one_way("E")),
    link("A", :set([item(2, "F")])),
    link("F", :one_way("B")),
  ]
  expect gone_round(catalog_of("CE", links)) == [[], [1]]
}

test "an adapter that's elsewhere in the list doesn't count" {
  catalog = catalog_of("CF", [
    link("A", :set([item(1, "B"), item(9, "D")])),
    link("B", :set([item(2, "E")])),
    link("E", :one_way("C")),
    link("B", :adapted("C", item(1, "D"))),
    link("D", :one_way("F")),
  ])
  expect gone_round(catalog) == [[4]]
}

test "enough of either adapter will do, but not a mixture" {
  (of_d, of_e, expected) = each((4, 1, 0), (1, 2, 0), (3, 1, 2))
  catalog = catalog_of("CDE", [
    link("A", :adapted("C", item(2, "D"))),
    link("A", :adapted("C", item(1, "E"))),
    link("A", :set([item(2, "B"), item(of_d, "D"), item(of_e, "E")])),
    link("B", :one_way("C")),
  ])
  expect gone_round(catalog).map(ids => ids.size) == [0, 0, expected]
}

test "an adapter that would need an adapter of its own is offered, with a warning" {
  links = [link("A", :adapted("B", item(1, "C"))), link("A", :adapted("C", item(1, "D")))]
  expect gone_round(catalog_of("BCD", links)) == [[2], []]
}

test "the part in between two others has no warning for a link that only joins those" {
  links = [link("B", :one_way("C")), link("A", :both_ways("C")), link("A", :both_ways("B"))]
  expect gone_round(catalog_of("B", links)) == [[]]
}

test "no link in the sample is ruled out, and no list there goes round one" {
  catalog = sample.catalog()
  for model, _ in catalog.models {
    written = catalog.links.filter(it => it.applies_to(model)).flat_map(it => it.steps())
    expect usable_steps(catalog, model) == written
    for number, _ in catalog.parts {
      for order in all_orders(Guide(catalog, model), number, 1) {
        expect links_gone_round(catalog, model, order.chain).is_empty()
      }
    }
  }
}
