import random
import ./fixtures { Tangle, catalog_of, link, lost, numbers, webs }

test "of two parts that can each go alone but not together, the later is spared" {
  catalog = catalog_of("BCDE", [link("A", :one_way("C")), link("A", :one_way("D"))])
  expect harmless_share(catalog, ["B", "C", "D", "E"]) == ["C", "E"]
}

// Sparing every part would keep harmless_share's claims too.
test "a part is only spared if a machine needs it" (tangle: Tangle) {
  catalog = tangle.catalog()
  going = harmless_share(catalog, numbers)
  for number in numbers {
    expect going.has(number) == lost(catalog, going + [number]).is_empty()
  }
}

test "parts are spared as if each were previewed in turn, with those kept so far" (seed: Int) {
  var rng = random.new(seed)
  for catalog in webs(seed, 40) {
    batch = List.filled_by(rng.below(9), _ => copy numbers[rng.below(numbers.size)])
    var kept = List<Text>()
    for number in batch {
      if lost(catalog, kept + [number]).is_empty() { kept.push(number) }
    }

    expect harmless_share(catalog, batch) == kept
  }
}

test "a part is spared if a run of swaps through it would rule out the only way" {
  catalog = catalog_of("CEF", [
    link("A", :one_way("B")),
    link("B", :one_way("E")),
    link("B", :one_way("D")),
    link("D", :both_ways("C")),
    link("C", :one_way("F")),
    link("F", :one_way("A")),
  ])
  expect harmless_share(catalog, ["C"]).is_empty()
}
