import ./fixtures { Tangle, catalog_of, item, link, numbers }
import ./plain

test "a part that two branches need gets one line, and the total counts them all" {
  var catalog = catalog_of("CD", [
    link("A", :set([item(2, "B"), item(3, "D")])),
    link("B", :adapted("C", item(4, "D"))),
  ])
  catalog.parts["C"].cents = 1250
  :found(order) = answer(Guide(catalog, "M"), "A", quantity: 5) else panic("A has an answer")
  expect order.lines.map((part, quantity) => "{quantity}{part}") == ["10C", "55D"]
  expect list_total(catalog, order.lines) == :complete(18_000)
}

test "an unknown or stranded number has nothing to order" {
  guide = Guide(catalog_of("B", []), "M")
  expect answer(guide, "A") is :nothing and answer(guide, "Z") is :nothing
}

test "lines that only overflow when they're added up are refused" {
  half = item(5_000_000_000_000_000_000, "B")
  expect answer(Guide(catalog_of("B", [link("A", :set([half, half]))]), "M"), "A") is :too_large
}

test "the total is the price of each piece, added up one at a time" (tangle: Tangle) {
  var catalog = tangle.catalog()
  for at, number in numbers {
    catalog.parts[number].cents = [1, 37, 250, 0, 9999, 1205][at]
  }

  for number in numbers {
    :found(order) = answer(Guide(catalog, "M"), number, quantity: 2) else continue
    pieces = plain.pieces(order.chain)
    cents = i128(pieces.sum(it => catalog.parts[it].cents))
    expect list_total(catalog, order.lines)
      == if pieces.has("D") { :incomplete(cents) } else { :complete(cents) }
  }
}

test "the largest quantity at the highest price is totaled exactly" {
  var catalog = catalog_of("BC", [link("A", :adapted("B", item(1, "C")))])
  for number in ["B", "C"] { catalog.parts[number].cents = 99_999_999_999 }
  :found(order) = answer(Guide(catalog, "M"), "A", Int.max_value()) else panic("A has an answer")
  expect list_total(catalog, order.lines) == :complete(1844674407352508417326290448386)
}
