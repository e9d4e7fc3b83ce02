// Why a search that stops at the floor misses nothing above it.
part of runs

spec fn is_searched(
  runs: Runs,
  catalog: Catalog,
  from: Str,
  floor: Int,
  found: Set<Str>,
  part: Str,
) -> Bool {
  if height_of(runs.swaps, runs.heights, part) >= floor
      and not catalog.is_on_sale(part)
      and runs.swaps.get(part) is some(others) {
    every other in others { other == from or found.has(other) }
  }
}

proof fn none_is_missed(
  runs: Runs,
  catalog: Catalog,
  model: Str,
  from: Str,
  to: Str,
  floor: Int,
  found: Set<Str>,
  end: Str,
  most: Int,
) {
  require are_swaps(runs.swaps, catalog, model) and leads_on(catalog, model, from, to, end, most)
  require found.has(to)
    and every part in found { is_searched(runs, catalog, from, floor, found, part) }
  claim found.has(end) or height_of(runs.swaps, runs.heights, end) < floor
  decreases max(most, 0)

  prove every part: Text {
    if most > 0 and leads_on(catalog, model, from, to, part, most - 1) {
      found.has(part) or height_of(runs.swaps, runs.heights, part) < floor
    }
  } by {
    none_is_missed(runs, catalog, model, from, to, floor, found, part, most - 1)
  }
}
