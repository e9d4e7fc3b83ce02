import ./fixtures { Tangle, catalog_of, item, link, numbers }
import ./links { Link }

fn answered(catalog: Catalog, model: Str = "M") -> Text {
  guide = Guide(catalog, model)
  numbers.filter(number => guide.has_answer(number)).join("")
}

test "a one-way link isn't followed in reverse, and nor is a set or an adapter" {
  expect answered(catalog_of("B", [link("A", :one_way("B"))])) == "AB"
  expect answered(catalog_of("A", [link("A", :one_way("B"))])) == "A"
  expect answered(catalog_of("A", [link("A", :set([item(1, "B")]))])) == "A"
  expect answered(catalog_of("AC", [link("A", :adapted("B", item(1, "C")))])) == "AC"
  expect answered(catalog_of("A", [link("A", :both_ways("B"))])) == "AB"
}

test "a part is no answer without its adapter, and nor is half of a set" {
  expect answered(catalog_of("B", [link("A", :adapted("B", item(1, "C")))])) == "B"
  expect answered(catalog_of("B", [link("A", :set([item(1, "B"), item(1, "C")]))])) == "B"
}

test "one link for another machine breaks the chain" {
  links = [
    link("A", :one_way("B")),
    link("B", :one_way("C"), only: ["N"]),
    link("C", :one_way("D")),
  ]
  expect answered(catalog_of("D", links), "N") == "ABCD"
  expect answered(catalog_of("D", links), "M") == "CD"
}

test "a circle of discontinued parts has no answer" {
  expect answered(catalog_of("F", [link("A", :one_way("B")), link("B", :one_way("A"))])) == "F"
}

// Tries every link from the old number forward, which is the opposite of how a Guide works.
fn can_order(catalog: Catalog, number: Str, links_left: Int) -> Bool {
  if catalog.parts[number].is_on_sale { return true }
  if links_left == 0 { return false }
  catalog.links.any(candidate => {
    next: List<Text> = match candidate.replacement {
      :both_ways(other) if other == number => [candidate.original]
      _ if candidate.original != number => return false
      :one_way(other) | :both_ways(other) => [other]
      :set(items) => items.map(piece => piece.part)
      :adapted(other, adapter) => [other, adapter.part]
    }

    candidate.scope != :only(["N"])
      and next.all(part => not is_outranked(catalog, candidate, number, part))
      and next.all(part => can_order(catalog, part, links_left - 1))
  })
}

fn is_outranked(catalog: Catalog, candidate: Link, from: Str, to: Str) -> Bool {
  var adapters = List<Item>(), is_reversed = false
  for other in catalog.links {
    if other.scope == :only(["N"]) { continue }
    if other.original == to and other.replacement == :one_way(from) { is_reversed = true }
    if other.original == from and other.replacement is :adapted(part, adapter) and part == to {
      adapters.push(adapter)
    }
  }

  match candidate.replacement {
    :one_way(_) | :both_ways(_) => is_reversed or not adapters.is_empty()
    :set(items) => {
      each_piece = items.flat_map(piece => List.filled(piece.quantity, piece.part))
      not adapters.is_empty() and adapters.all(adapter => {
        each_piece.count(it => it == adapter.part)
          < each_piece.count(it => it == to) * adapter.quantity
      })
    }
    :adapted(_, _) => false
  }
}

test "each route is as short as a search of every chain finds" (tangle: Tangle) {
  expect_shortest_routes(tangle.catalog())
}

// Links that disagree are rare in a Tangle, so this tries them side by side, in each order.
test "so is each route where three links join the same two parts" {
  rivals = [
    link("A", :one_way("B")),
    link("B", :one_way("A")),
    link("B", :one_way("A"), only: ["N"]),
    link("A", :both_ways("B")),
    link("B", :both_ways("A")),
    link("A", :adapted("B", item(2, "C"))),
    link("A", :adapted("B", item(1, "D")), only: ["M"]),
    link("A", :adapted("B", item(1, "D")), only: ["N"]),
    link("A", :set([item(2, "B"), item(3, "C")])),
    link("A", :set([item(2, "B"), item(4, "C")])),
  ]

  // With C replaced by E, a way that needs C is longer than one that doesn't.
  longer = link("C", :one_way("E"))
  on_sale = each("A", "B", "BD", "BE")
  for first in rivals {
    for second in rivals {
      for third in rivals {
        expect_shortest_routes(catalog_of(on_sale, [first, second, third, longer]))
      }
    }
  }
}

fn expect_shortest_routes(catalog: Catalog) {
  guide = Guide(catalog, "M")
  for number in numbers {
    shortest = [0, 1, 2, 3, 4, 5].find_where(depth => can_order(catalog, number, depth))
    expect guide.routes.get(number)?.depth == shortest
  }
}
