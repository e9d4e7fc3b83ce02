// The catalog's promises to a customer, written as conditions on a chain. Nothing here runs. It
// deliberately shares no function with the search, which is proved to keep it.
import ./catalog { Catalog }
import ./chain { Chain }
import ./links { Item, Link }

part proofs/promises

// Every branch ends at a part that's on sale, and every link on the way is the catalog's own,
// applies to the machine, is followed as it's written and goes against no stricter link.
pub spec fn is_sound(catalog: Catalog, model: Str, chain: Chain) -> Bool {
  match chain.link {
    none =>
      chain.next.is_empty() and catalog.parts.get(chain.part) is some(part) and part.is_on_sale
    some(link) => catalog.links.has(link)
      and covers(link, model)
      and follows(link, chain)
      and is_allowed(catalog, model, link, chain.part)
      and every i in 0..chain.next.size { is_sound(catalog, model, chain.next[i]) }
  }
}

spec fn covers(link: Link, model: Str) -> Bool {
  if link.scope is :only(models) { models.has(model) }
}

pub spec fn follows(link: Link, chain: Chain) -> Bool {
  (next, wanted) = (chain.next, chain.quantity)
  is_forward = chain.part == link.original
  match link.replacement {
    // A one-way replacement is never offered in reverse.
    :one_way(successor) => is_forward and next.size == 1 and asks_for(next[0], successor, wanted)

    :both_ways(other) => next.size == 1
      and ((is_forward and asks_for(next[0], other, wanted))
        or (chain.part == other and asks_for(next[0], link.original, wanted)))

    // Quantities multiply exactly through sets.
    :set(items) => is_forward
      and next.size == items.size
      and every i in 0..items.size { asks_for(next[i], items[i].part, wanted * items[i].quantity) }

    // A required adapter is never omitted.
    :adapted(successor, adapter) => is_forward
      and next.size == 2
      and asks_for(next[0], successor, wanted)
      and asks_for(next[1], adapter.part, wanted * adapter.quantity)
  }
}

spec fn asks_for(chain: Chain, part: Str, quantity: Int) -> Bool {
  chain.part == part and chain.quantity == quantity
}

// Where links for a machine disagree, the stricter one wins. `from` is the part to replace.
pub spec fn is_allowed(catalog: Catalog, model: Str, link: Link, from: Str) -> Bool {
  is_allowed_straight(catalog, model, link, from) and every to: Text, end: Text {
    if is_swap(link, from, to) and is_reached(catalog, model, from, to, end) {
      not is_forbidden(catalog, model, from, end)
    }
  }
}

// The link gives one of `to` for one of `from`, and nothing else.
pub spec fn is_swap(link: Link, from: Str, to: Str) -> Bool {
  is_forward = from == link.original
  match link.replacement {
    :one_way(other) => is_forward and to == other
    :both_ways(other) => (is_forward and to == other) or (from == other and to == link.original)
    :set(items) => is_forward and items.size == 1 and items[0].quantity == 1 and to == items[0].part
    :adapted(_, _) => false
  }
}

// After a swap of `from` for `to`, any number of further swaps lead on to `end`.
pub spec fn is_reached(catalog: Catalog, model: Str, from: Str, to: Str, end: Str) -> Bool {
  any most: Count { leads_on(catalog, model, from, to, end, most.count) }
}

// A count with no limit.
pub spec data Count { count: Int }

// At most this many do. They go only through discontinued parts, and never back through `from`.
pub spec fn leads_on(
  catalog: Catalog,
  model: Str,
  from: Str,
  to: Str,
  end: Str,
  most: Int,
) -> Bool {
  end == to
    or (most > 0 and end != from and any part: Text {
      not is_sold(catalog, part)
        and can_swap(catalog, model, part, end)
        and leads_on(catalog, model, from, to, part, most - 1)
    })
}

spec fn is_sold(catalog: Catalog, number: Str) -> Bool {
  catalog.parts.get(number) is some(part) and part.is_on_sale
}

pub spec fn can_swap(catalog: Catalog, model: Str, from: Str, to: Str) -> Bool {
  not is_forbidden(catalog, model, from, to)
    and any link in catalog.links { covers(link, model) and is_swap(link, from, to) }
}

// No straight swap may lead from one to the other.
pub spec fn is_forbidden(catalog: Catalog, model: Str, from: Str, to: Str) -> Bool {
  needs_adapter(catalog, model, from, to) or is_one_way(catalog, model, to, from)
}

// The link goes against no other that joins the same two parts.
pub spec fn is_allowed_straight(catalog: Catalog, model: Str, link: Link, from: Str) -> Bool {
  match link.replacement {
    :one_way(other) | :both_ways(other) => {
      to = if from == link.original { other } else { link.original }
      not needs_adapter(catalog, model, from, to) and not is_one_way(catalog, model, to, from)
    }
    :set(items) => every item in items {
      (if needs_adapter(catalog, model, from, item.part) {
        has_adapter(catalog, model, from, item.part, items)
      })
        and (if items.size == 1 and item.quantity == 1 {
          not is_one_way(catalog, model, item.part, from)
        })
    }
    :adapted(_, _) => true
  }
}

spec fn is_one_way(catalog: Catalog, model: Str, from: Str, to: Str) -> Bool {
  any link in catalog.links {
    covers(link, model)
      and link.original == from
      and link.replacement is :one_way(part)
      and part == to
  }
}

spec fn needs_adapter(catalog: Catalog, model: Str, from: Str, to: Str) -> Bool {
  any link in catalog.links { adapter_between(link, model, from, to) is not none }
}

// Any one of the adapters will do, if the set has enough of it for every new part.
spec fn has_adapter(catalog: Catalog, model: Str, from: Str, to: Str, items: [Item]) -> Bool {
  any link in catalog.links {
    adapter_between(link, model, from, to) is some(adapter)
      and in_set(items, adapter.part) >= in_set(items, to) * adapter.quantity
  }
}

spec fn adapter_between(link: Link, model: Str, from: Str, to: Str) -> Item? {
  :adapted(successor, adapter) = link.replacement else return none
  if covers(link, model) and link.original == from and successor == to { adapter } else { none }
}

pub spec fn in_set(items: [Item], part: Str) -> Int {
  items.sum(item => if item.part == part { item.quantity } else { 0 })
}

// The harm, from the customer's side: if the catalog says that a new part needs an adapter on my
// machine, no plain link or set hands me that part without one. It holds at each step of a chain.
pub proof fn no_part_comes_bare(catalog: Catalog, model: Str, chain: Chain, said: Link, at: Int) {
  require is_sound(catalog, model, chain) and 0 <= at < chain.next.size
  require chain.link is some(taken) and taken.replacement is not :adapted(_, _)
  require catalog.links.has(said) and covers(said, model) and said.original == chain.part
  require said.replacement is :adapted(successor, _) and successor == chain.next[at].part
  claim any link in catalog.links {
    adapter_between(link, model, chain.part, chain.next[at].part) is some(adapter)
      and any branch in chain.next { branch.part == adapter.part }
  }
}

// Likewise, if the catalog says that my part replaces an older one only one way on my machine, no
// link of any kind swaps it for just the older one.
pub proof fn no_part_comes_in_reverse(catalog: Catalog, model: Str, chain: Chain, said: Link) {
  require is_sound(catalog, model, chain)
  require chain.next.size == 1 and chain.next[0].quantity == chain.quantity
  require catalog.links.has(said) and covers(said, model)
  require said.replacement is :one_way(successor) and successor == chain.part
  claim every branch in chain.next { branch.part != said.original }
}

// Both harms, however many links it takes. Wherever a chain swaps one of a part for just one of
// another, the catalog says neither that it only works the other way, nor that it takes an adapter.
pub spec fn all_swaps_fit(catalog: Catalog, model: Str, chain: Chain) -> Bool {
  (every part: Text {
    if is_swapped_for(chain, part) {
      not is_one_way(catalog, model, part, chain.part)
        and not needs_adapter(catalog, model, chain.part, part)
    }
  }) and every i in 0..chain.next.size { all_swaps_fit(catalog, model, chain.next[i]) }
}

spec fn is_swapped_for(chain: Chain, part: Str) -> Bool {
  chain.next.size == 1
    and chain.next[0].quantity == chain.quantity
    and (chain.next[0].part == part or is_swapped_for(chain.next[0], part))
}

// Some part of the chain leads to another against this link, so its list needs a warning.
pub spec fn goes_round(catalog: Catalog, model: Str, chain: Chain, link: Link) -> Bool {
  goes_round_at_top(catalog, model, chain, link)
    or any i in 0..chain.next.size { goes_round(catalog, model, chain.next[i], link) }
}

pub spec fn goes_round_at_top(catalog: Catalog, model: Str, chain: Chain, link: Link) -> Bool {
  catalog.links.has(link) and covers(link, model) and match link.replacement {
    :one_way(newer) => newer == chain.part and count_below(chain, link.original) > 0
    :adapted(successor, _) => link.original == chain.part
      and count_below(chain, successor) > 0
      and every other in catalog.links {
        if adapter_between(other, model, chain.part, successor) is some(adapter) {
          count_below(chain, adapter.part) < count_below(chain, successor) * adapter.quantity
        }
      }
    :both_ways(_) | :set(_) => false
  }
}

// How many of a part the chain passes through or ends at, after its first.
pub spec fn count_below(chain: Chain, part: Str) -> Int {
  chain.next.sum(it => count_below(it, part) + if it.part == part { it.quantity } else { 0 })
}

// No part in the chain comes back to itself, and only the first is replaced while it's on sale.
pub spec fn is_direct(catalog: Catalog, chain: Chain) -> Bool {
  never_returns(chain) and every i in 0..chain.next.size {
    ends_if_sold(catalog, chain.next[i]) and is_direct(catalog, chain.next[i])
  }
}

pub spec fn ends_if_sold(catalog: Catalog, chain: Chain) -> Bool {
  chain.link is none or not is_sold(catalog, chain.part)
}

// Whether the chain passes through the number, or ends at it.
pub spec fn visits(chain: Chain, number: Str) -> Bool {
  chain.part == number or any i in 0..chain.next.size { visits(chain.next[i], number) }
}

// The chain doesn't come back to the number that it starts from.
pub spec fn never_returns(chain: Chain) -> Bool {
  every i in 0..chain.next.size { not visits(chain.next[i], chain.part) }
}

// How many of a part the chain ends at, over all of its branches.
pub spec fn needed(chain: Chain, part: Str) -> Int {
  claim result >= 0

  if chain.link is not none { return chain.next.sum(branch => needed(branch, part)) }
  if chain.part == part { chain.quantity } else { 0 }
}
