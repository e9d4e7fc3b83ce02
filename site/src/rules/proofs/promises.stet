// Why the rule about the first swap of a run is enough for the whole run.
part of promises

pub proof fn no_run_goes_round(catalog: Catalog, model: Str, chain: Chain) {
  require is_sound(catalog, model, chain) and is_direct(catalog, chain)
  claim all_swaps_fit(catalog, model, chain)

  prove every i in 0..chain.next.size { all_swaps_fit(catalog, model, chain.next[i]) } by {
    no_run_goes_round(catalog, model, chain.next[i])
  }

  prove every end: Text {
    if is_swapped_for(chain, end) { not is_forbidden(catalog, model, chain.part, end) }
  } by {
    // The first swap was allowed, so no part that the rest of the run reaches is forbidden.
    run_is_reached(catalog, model, chain.part, chain.next[0].part, chain.next[0], end)
  }
}

proof fn first_is_swap(catalog: Catalog, model: Str, chain: Chain) {
  require is_sound(catalog, model, chain)
  require chain.next.size == 1 and chain.next[0].quantity == chain.quantity
  claim chain.link is some(link) and is_swap(link, chain.part, chain.next[0].part)
  claim is_reached(catalog, model, chain.part, chain.next[0].part, chain.next[0].part)
  claim can_swap(catalog, model, chain.part, chain.next[0].part)
}

proof fn run_is_reached(catalog: Catalog, model: Str, from: Str, to: Str, chain: Chain, end: Str) {
  require is_sound(catalog, model, chain)
    and is_direct(catalog, chain)
    and ends_if_sold(catalog, chain)
  require is_reached(catalog, model, from, to, chain.part) and not visits(chain, from)
  require chain.part == end or is_swapped_for(chain, end)
  claim is_reached(catalog, model, from, to, end)

  if chain.part != end {
    first_is_swap(catalog, model, chain)
    one_more(catalog, model, from, to, chain.part, chain.next[0].part)
    run_is_reached(catalog, model, from, to, chain.next[0], end)
  }
}

pub proof fn one_more(catalog: Catalog, model: Str, from: Str, to: Str, part: Str, other: Str) {
  require is_reached(catalog, model, from, to, part) and not is_sold(catalog, part)
  require can_swap(catalog, model, part, other) and other != from
  claim is_reached(catalog, model, from, to, other)

  prove every most: Count {
    if leads_on(catalog, model, from, to, part, most.count) {
      is_reached(catalog, model, from, to, other)
    }
  } by {
    spec more = Count { count: max(most.count, 0) + 1 }
    prove leads_on(catalog, model, from, to, other, more.count)
  }
}
