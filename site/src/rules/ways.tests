import ./catalog { Catalog }
import ./fixtures { Tangle, catalog_of, item, link, numbers, webs }
import ./plain

fn offered(catalog: Catalog) -> List<Text> {
  all_orders(Guide(catalog, "M"), "A", 1).map(order => order.chain.parts().join(""))
}

test "a way is offered though its part's own answer is the number itself" {
  links = [link("A", :both_ways("B")), link("B", :one_way("C"))].list()
  expect offered(catalog_of("AC", each(links, links.reversed()))) == ["A", "ABC"]
}

test "a way is offered though its part could go back through the number in fewer links" {
  catalog = catalog_of("CF", [
    link("A", :one_way("C")),
    link("A", :both_ways("B")),
    link("B", :one_way("D")),
    link("D", :one_way("E")),
    link("E", :one_way("F")),
  ])
  expect offered(catalog) == ["AC", "ABDEF"]
}

test "ways with the same list are offered once, by the shortest chain" {
  links = [link("A", :one_way("C")), link("A", :one_way("B")), link("B", :one_way("C"))].list()
  expect offered(catalog_of("AC", each(links, links.reversed()))) == ["A", "AC"]
}

test "lists are the same in any order, but not if a quantity differs" {
  catalog = catalog_of("ACD", [
    link("A", :set([item(1, "C"), item(2, "D")])),
    link("A", :set([item(2, "D"), item(1, "C")])),
    link("A", :set([item(1, "D"), item(2, "C")])),
  ])
  expect all_orders(Guide(catalog, "M"), "A", 1).map(order => order.chain.link?.id) == [none, 1, 3]
}

test "a way of 500 entries is offered, and one of 501 isn't" {
  var links = [link("A", :one_way("2"))].list()
  for at in 2..500 { links.push(link("{at}", :one_way("{at + 1}"))) }
  on_sale = each("B", "AB")
  expect offered(catalog_of(on_sale, links + [link("499", :one_way("B"))])).size == on_sale.size
  expect offered(catalog_of(on_sale, links + [link("500", :one_way("B"))])).size == on_sale.size - 1
}

test "the ways are those that a search of every chain finds" (tangle: Tangle) {
  expect_plain_ways(tangle.catalog())
}

// A Tangle seldom has a way that could turn back, so this tries every three of these, in each
// order.
test "the ways are those that a search of every chain finds, among links that lead back" {
  choices = [
    link("A", :both_ways("B")),
    link("A", :one_way("B")),
    link("A", :one_way("C")),
    link("B", :one_way("C")),
    link("B", :one_way("C"), only: ["N"]),
    link("B", :set([item(2, "A"), item(1, "D")])),
    link("A", :set([item(1, "D"), item(2, "B")])),
    link("A", :adapted("B", item(1, "D"))),
    link("D", :both_ways("B")),
  ]

  on_sale = each("C", "AC", "CD", "ACD")
  for first in choices {
    for second in choices {
      for third in choices {
        expect_plain_ways(catalog_of(on_sale, [first, second, third]))
      }
    }
  }
}

test "the ways are those that a search of every chain finds, among runs of swaps" (seed: Int) {
  for catalog in webs(seed, 40) { expect_plain_ways(catalog) }
}

fn expect_plain_ways(catalog: Catalog) {
  guide = Guide(catalog, "M")
  for number in numbers {
    expected = catalog.links.filter_map(
      first => plain.chain_by(catalog, "M", first, item(3, number), behind: [number])
    )
    expect orders_by_link(guide, number, 3).map(order => order.chain) == expected
    expect all_orders(guide, number, 3).map(order => order.chain)
      == plain.offered_chains(catalog, "M", item(3, number))
  }
}
