import ./fixtures { Tangle, catalog_of, item, link, numbers }
import ./plain

fn answered(catalog: Catalog, model: Str = "M") -> Text {
  guide = Guide(catalog, model)
  numbers.filter(number => guide.has_answer(number)).join("")
}

test "a one-way link isn't followed in reverse, and nor is a set or an adapter" {
  expect answered(catalog_of("B", [link("A", :one_way("B"))])) == "AB"
  expect answered(catalog_of("A", [link("A", :one_way("B"))])) == "A"
  expect answered(catalog_of("A", [link("A", :set([item(1, "B")]))])) == "A"
  expect answered(catalog_of("AC", [link("A", :adapted("B", item(1, "C")))])) == "AC"
  expect answered(catalog_of("A", [link("A", :both_ways("B"))])) == "AB"
}

test "a part is no answer without its adapter, and nor is half of a set" {
  expect answered(catalog_of("B", [link("A", :adapted("B", item(1, "C")))])) == "B"
  expect answered(catalog_of("B", [link("A", :set([item(1, "B"), item(1, "C")]))])) == "B"
}

test "one link for another machine breaks the chain" {
  links = [
    link("A", :one_way("B")),
    link("B", :one_way("C"), only: ["N"]),
    link("C", :one_way("D")),
  ]
  expect answered(catalog_of("D", links), "N") == "ABCD"
  expect answered(catalog_of("D", links), "M") == "CD"
}

test "a circle of discontinued parts has no answer" {
  expect answered(catalog_of("F", [link("A", :one_way("B")), link("B", :one_way("A"))])) == "F"
}

test "each route is as short as a search of every chain finds" (tangle: Tangle) {
  expect_shortest_routes(tangle.catalog())
}

// Links that disagree are rare in a Tangle, so this tries them side by side, in each order.
test "each route is as short as it can be where three links join the same two parts" {
  rivals = [
    link("A", :one_way("B")),
    link("B", :one_way("A")),
    link("B", :one_way("A"), only: ["N"]),
    link("A", :both_ways("B")),
    link("B", :both_ways("A")),
    link("A", :adapted("B", item(2, "C"))),
    link("A", :adapted("B", item(1, "D")), only: ["M"]),
    link("A", :adapted("B", item(1, "D")), only: ["N"]),
    link("A", :set([item(1, "B")])),
    link("A", :set([item(2, "B")])),
    link("A", :set([item(2, "B"), item(3, "C")])),
    link("A", :set([item(2, "B"), item(4, "C")])),
  ]

  // With C replaced by E, a way that needs C is longer than one that doesn't.
  longer = link("C", :one_way("E"))
  on_sale = each("A", "B", "BD", "BE")
  for first in rivals {
    for second in rivals {
      for third in rivals {
        expect_shortest_routes(catalog_of(on_sale, [first, second, third, longer]))
      }
    }
  }
}

fn expect_shortest_routes(catalog: Catalog) {
  guide = Guide(catalog, "M")
  for number in numbers {
    expect guide.routes.get(number)?.depth == plain.fewest_links(catalog, "M", number)
  }
}
