import ../wording
import ./catalog { Catalog }
import ./fixtures { Tangle, catalog_of, item, link }

fn reasons(catalog: Catalog) -> List<Text> {
  obstacles(Guide(catalog, "M"), "A").map(wording.obstacle)
}

test "a missing adapter is named, and the part that's still sold isn't blamed" {
  expect reasons(catalog_of("B", [link("A", :adapted("B", item(2, "C")))])) == [
    "A leads to B with adapter 2 × C, but C has no answer.",
    "C is discontinued, and no link leads on from it.",
  ]
}

test "a link that works both ways is only walked once" {
  expect reasons(catalog_of("", [link("B", :both_ways("A"))]))
    == ["A leads to B, but B has no answer.", "B is discontinued, and no link leads on from it."]
}

test "a link that's ruled out names the stricter one, wherever it is on the trail" {
  catalog = catalog_of("C", [
    link("A", :one_way("B")),
    link("C", :both_ways("B")),
    link("B", :set([item(2, "C")])),
    link("B", :adapted("C", item(1, "D"))),
  ])
  expect reasons(catalog) == [
    "A leads to B, but B has no answer.",
    "The link from B to C is ruled out by the link from B to C with adapter D.",
    "The link from B to 2 × C is ruled out by the link from B to C with adapter D.",
    "B leads to C with adapter D, but D has no answer.",
    "D is discontinued, and no link leads on from it.",
  ]
}

test "a swap that leads round a stricter link names it, and the part that it would end at" {
  onward = [link("B", :both_ways("E")), link("E", :set([item(1, "C")]))].list()
  reversed = catalog_of("C", onward + [link("B", :both_ways("A")), link("C", :one_way("A"))])
  expect reasons(reversed)[0]
    == "The link from A to B is ruled out by the one-way link from C to A. Further swaps lead on from B to C."
  bare =
    catalog_of("C", onward + [link("A", :one_way("B")), link("A", :adapted("C", item(1, "D")))])
  expect reasons(bare)[0]
    == "The link from A to B is ruled out by the link from A to C with adapter D. Further swaps lead on from B to C."
}

test "a number with no answer always has a reason" (tangle: Tangle) {
  guide = Guide(tangle.catalog(), "M")
  expect guide.has_answer("A") or not obstacles(guide, "A").is_empty()
  expect guide.has_answer("A") or not obstacles(guide, "A").any(it => it is :incomplete(_, []))
}
