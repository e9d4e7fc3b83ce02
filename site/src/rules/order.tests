import ./fixtures { catalog_of, item, link }

test "a part that two branches need gets one line, and the total counts them all" {
  var catalog = catalog_of("CD", [
    link("A", :set([item(2, "B"), item(3, "D")])),
    link("B", :adapted("C", item(4, "D"))),
  ])
  catalog.parts["C"].cents = 1250
  :found(order) = answer(Guide(catalog, "M"), "A", quantity: 5) else panic("A has an answer")
  expect order.lines.map((part, quantity) => "{quantity}{part}") == ["10C", "55D"]
  expect order.cents(catalog) == 18_000
}

test "an unknown or stranded number has nothing to order" {
  guide = Guide(catalog_of("B", []), "M")
  expect answer(guide, "A") is :nothing and answer(guide, "Z") is :nothing
}

test "lines that only overflow when they're added up are refused" {
  half = item(5_000_000_000_000_000_000, "B")
  expect answer(Guide(catalog_of("B", [link("A", :set([half, half]))]), "M"), "A") is :too_large
}
