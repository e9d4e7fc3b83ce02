import ./catalog { Catalog }
import ./fixtures { catalog_of, item, link }

fn written(chain: Chain) -> Text {
  start = "{chain.quantity}{chain.part}"
  if chain.next.is_empty() { start } else { "{start}({chain.next.map(written).join(" ")})" }
}

fn followed(catalog: Catalog, quantity: Int = 1, model: Str = "M") -> Text? {
  follow(Guide(catalog, model), "A", quantity).map(written)
}

test "a part that's on sale is its own answer, even if it has a successor" {
  expect followed(catalog_of("AB", [link("A", :one_way("B"))]), quantity: 3) == "3A"
}

test "quantities multiply through sets and adapters, and an old adapter is replaced too" {
  catalog = catalog_of("CDF", [
    link("A", :set([item(2, "B"), item(1, "C")])),
    link("B", :adapted("D", item(3, "E"))),
    link("E", :set([item(7, "F")])),
  ])
  expect followed(catalog, quantity: 5) == "5A(10B(10D 30E(210F)) 5C)"
}

test "a link that leads nowhere is passed over for a longer way" {
  catalog = catalog_of("BE", [
    link("A", :adapted("B", item(1, "C"))),
    link("A", :one_way("D")),
    link("E", :both_ways("D"), only: ["M"]),
  ])
  expect followed(catalog) == "1A(1D(1E))"
  expect followed(catalog, model: "N") is none
}

test "the shortest chain wins, and then the earliest link" {
  catalog = catalog_of("CDE", [
    link("B", :one_way("C")),
    link("A", :one_way("B")),
    link("A", :one_way("E")),
    link("A", :one_way("D")),
  ])
  expect followed(catalog) == "1A(1E)"
}

test "a huge quantity is exact or refused, and never rounded" {
  catalog = catalog_of("B", [link("A", :set([item(3_000_000_001, "B")]))])
  expect followed(catalog, quantity: 3_000_000_001) == "3000000001A(9000000006000000001B)"
  expect followed(catalog, quantity: 4_000_000_000) fails TooLarge {}
}

test "a chain that doubles fifty times is refused without being built" {
  var links = [link("A", :one_way("0")), link("50", :one_way("B"))].list()
  for at in 0..50 {
    links.push(link("{at}", :set([item(1, "{at + 1}"), item(1, "{at + 1}")])))
  }

  expect followed(catalog_of("B", links)) fails TooLarge {}
}

test "a chain of 500 entries is listed, and one of 501 isn't" {
  var links = [link("A", :one_way("2"))].list()
  for at in 2..500 { links.push(link("{at}", :one_way("{at + 1}"))) }
  expect followed(catalog_of("B", links + [link("499", :one_way("B"))])) is not none
  expect followed(catalog_of("B", links + [link("500", :one_way("B"))])) fails TooLarge {}
}
