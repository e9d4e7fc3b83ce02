import ../wording
import ./catalog { Catalog }
import ./fixtures { Tangle, catalog_of, item, link }

fn reasons(catalog: Catalog) -> List<Text> {
  obstacles(Guide(catalog, "M"), "A").map(wording.obstacle)
}

test "a missing adapter is named, and the part that's still sold isn't blamed" {
  expect reasons(catalog_of("B", [link("A", :adapted("B", item(2, "C")))])) == [
    "A leads to B with adapter 2 × C, but C has no answer.",
    "C is discontinued, and no link leads on from it.",
  ]
}

test "a link that works both ways is only walked once" {
  expect reasons(catalog_of("", [link("B", :both_ways("A"))]))
    == ["A leads to B, but B has no answer.", "B is discontinued, and no link leads on from it."]
}

test "a number with no answer always has a reason" (tangle: Tangle) {
  guide = Guide(tangle.catalog(), "M")
  expect guide.has_answer("A") or not obstacles(guide, "A").is_empty()
}
