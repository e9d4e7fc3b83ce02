// The catalog's promises to a customer, written as conditions on a chain. Nothing here runs. It
// deliberately shares no function with the search, which is proved to keep it.
import ./catalog { Catalog }
import ./chain { Chain }
import ./links { Link }

// Every branch ends at a part that's on sale, and every link on the way is the catalog's own,
// applies to the machine and is followed as it's written.
pub spec fn is_sound(catalog: Catalog, model: Str, chain: Chain) -> Bool {
  match chain.link {
    none =>
      chain.next.is_empty() and catalog.parts.get(chain.part) is some(part) and part.is_on_sale
    some(link) => catalog.links.has(link)
      and covers(link, model)
      and follows(link, chain)
      and every i in 0..chain.next.size { is_sound(catalog, model, chain.next[i]) }
  }
}

spec fn covers(link: Link, model: Str) -> Bool {
  if link.scope is :only(models) { models.has(model) }
}

pub spec fn follows(link: Link, chain: Chain) -> Bool {
  (next, wanted) = (chain.next, chain.quantity)
  is_forward = chain.part == link.original
  match link.replacement {
    // A one-way replacement is never offered in reverse.
    :one_way(successor) => is_forward and next.size == 1 and asks_for(next[0], successor, wanted)

    :both_ways(other) => next.size == 1
      and ((is_forward and asks_for(next[0], other, wanted))
        or (chain.part == other and asks_for(next[0], link.original, wanted)))

    // Quantities multiply exactly through sets.
    :set(items) => is_forward
      and next.size == items.size
      and every i in 0..items.size { asks_for(next[i], items[i].part, wanted * items[i].quantity) }

    // A required adapter is never omitted.
    :adapted(successor, adapter) => is_forward
      and next.size == 2
      and asks_for(next[0], successor, wanted)
      and asks_for(next[1], adapter.part, wanted * adapter.quantity)
  }
}

spec fn asks_for(chain: Chain, part: Str, quantity: Int) -> Bool {
  chain.part == part and chain.quantity == quantity
}

// How many of a part the chain ends at, over all of its branches.
pub spec fn needed(chain: Chain, part: Str) -> Int {
  if chain.link is not none { return chain.next.sum(branch => needed(branch, part)) }
  if chain.part == part { chain.quantity } else { 0 }
}
