import random
import ./fixtures { Tangle, catalog_of, item, link, lost, numbers, webs }

// C and D each replace A.
fn two_ways() -> Catalog {
  catalog_of("BCDE", [link("A", :one_way("C")), link("A", :one_way("D"))])
}

test "two parts that can each go alone strand machines when they go together" {
  expect lost(two_ways(), ["C"]).is_empty() and lost(two_ways(), ["D"]).is_empty()
  expect lost(two_ways(), ["C", "D"]) == ["M A", "N A"]
  expect harmless_share(two_ways(), ["B", "C", "D", "E"]) == ["C", "E"]
}

test "losing an adapter strands only the machines that have no other way" {
  catalog = catalog_of("BCDE", [
    link("A", :adapted("C", item(1, "D"))),
    link("A", :one_way("E"), only: ["N"]),
  ])
  expect lost(catalog, ["D"]) == ["M A"]
}

test "a machine loses only what's in its manual and had an answer" {
  expect lost(catalog_of("B", []), ["B"]) == ["N B"]
}

test "a batch is refused until every one of its losses has been shown" {
  var catalog = two_ways()
  (on_m, on_n) = (Loss { model: "M", number: "A" }, Loss { model: "N", number: "A" })
  expect not discontinue(edit catalog, ["C", "D"], [on_m])
  expect catalog == two_ways()
  expect discontinue(edit catalog, ["C", "D"], [on_m, on_n])
  expect not catalog.is_on_sale("D") and catalog.is_on_sale("E")
}

// Sparing every part would keep harmless_share's claims too.
test "a part is only spared if a machine needs it" (tangle: Tangle) {
  catalog = tangle.catalog()
  going = harmless_share(catalog, numbers)
  for number in numbers {
    expect going.has(number) == lost(catalog, going + [number]).is_empty()
  }
}

test "parts are spared as if each were previewed in turn, with those kept so far" (seed: Int) {
  var rng = random.new(seed)
  for catalog in webs(seed, 40) {
    batch = List.filled_by(rng.below(9), _ => copy numbers[rng.below(numbers.size)])
    var kept = List<Text>()
    for number in batch {
      if lost(catalog, kept + [number]).is_empty() { kept.push(number) }
    }

    expect harmless_share(catalog, batch) == kept
  }
}

test "a part is spared if a run of swaps through it would rule out the only way" {
  catalog = catalog_of("CEF", [
    link("A", :one_way("B")),
    link("B", :one_way("E")),
    link("B", :one_way("D")),
    link("D", :both_ways("C")),
    link("C", :one_way("F")),
    link("F", :one_way("A")),
  ])
  expect harmless_share(catalog, ["C"]).is_empty()
}
