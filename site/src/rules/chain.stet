// Follows a number to what can be ordered, and keeps each link that led there.
import ./guide { Guide, is_usable }
import ./links { Link, PartNumber, Quantity, Step }
import ./promises { is_direct, ends_if_sold, is_sound, needed, never_returns, visits }
import ./sizes { can_be_listed, entries, entries_of, pieces, pieces_of }

// `quantity` of `part` are wanted. With no `link` they're ordered as they are, and with one they're
// replaced by all of `next`.
pub data Chain { part: PartNumber, quantity: Quantity, link: Link?, next: List<Chain> }

// Sets inside sets can double a chain at each link, so a few dozen of them would hang the page.
pub const max_chain_size = 500

// The chain has more entries than `max_chain_size`, or a quantity that doesn't fit in 64 bits.
pub data TooLarge {}

// Returns none if nothing can be ordered in place of the number.
pub fn follow(guide: Guide, number: Str, quantity: Quantity) -> Chain? {
  claim if succeeds and result is some(chain) {
    chain.part == number
      and chain.quantity == quantity
      and is_sound(guide.catalog, guide.model, chain)
  }

  claim if succeeds and result is some(chain) {
    never_returns(chain) and is_direct(guide.catalog, chain)
  }

  claim (succeeds and result is none) == not guide.has_answer(number)
  claim if can_be_listed(entries(guide, number), pieces(guide, number, quantity)) { succeeds }
  claim if succeeds and result is some(chain) {
    needs_at_most(chain, pieces(guide, number, quantity))
  }

  if not guide.has_answer(number) { return none }
  var room = max_chain_size
  grow(guide, number, quantity, edit room)
}

fn grow(guide: Guide, part: Str, quantity: Quantity, edit room: Int) -> Chain fails TooLarge {
  proved require guide.has_answer(part)
  claim if succeeds {
    result.part == part
      and result.quantity == quantity
      and is_sound(guide.catalog, guide.model, result)
  }

  claim if succeeds { never_returns(result) and keeps_to_routes(guide, result) }
  claim if succeeds {
    is_direct(guide.catalog, result) and ends_if_sold(guide.catalog, result)
  }

  claim if entries(guide, part) <= old room and pieces(guide, part, quantity) <= Int.max_value() {
    succeeds
  }

  claim if succeeds {
    room == old room - entries(guide, part) and needs_at_most(result, pieces(guide, part, quantity))
  }

  decreases (max(room, 0), 0)

  if room <= 0 { fail TooLarge {} }
  room -= 1
  step = guide.routes[part].step else return Chain { part, quantity, link: none, next: [] }
  grow_from(guide, step, quantity, edit room)
}

// The chain that begins with this step. `room` counts down the entries that it may still have.
pub fn grow_from(guide: Guide, step: Step, quantity: Quantity, edit room: Int) -> Chain
    fails TooLarge {
  proved require is_usable(guide.catalog, guide.model, step)
  proved require every item in step.items { guide.has_answer(item.part) }
  claim if succeeds {
    result.part == step.source
      and result.quantity == quantity
      and is_sound(guide.catalog, guide.model, result)
  }

  claim if succeeds {
    result.link == step.link
      and result.next.size == step.items.size
      and every i in 0..step.items.size {
        result.next[i].part == step.items[i].part and keeps_to_routes(guide, result.next[i])
      }
  }

  claim if succeeds {
    every branch in result.next {
      is_direct(guide.catalog, branch) and ends_if_sold(guide.catalog, branch)
    }
  }

  claim if entries_of(guide, step.items) <= old room
      and pieces_of(guide, step.items, quantity) <= Int.max_value() {
    succeeds
  }

  claim if succeeds {
    room == old room - entries_of(guide, step.items)
      and needs_at_most(result, pieces_of(guide, step.items, quantity))
  }

  decreases (max(room, 0), 1)

  var next = List<Chain>()
  for at, item in step.items {
    invariant next.size == at and room <= old room
    invariant room == old room - entries_of(guide, step.items[..at])
    invariant every part: Text {
      next.sum(branch => needed(branch, part)) <= pieces_of(guide, step.items[..at], quantity)
    }

    invariant every i in 0..at {
      next[i].part == step.items[i].part
        and next[i].quantity == quantity * step.items[i].quantity
        and is_sound(guide.catalog, guide.model, next[i])
        and keeps_to_routes(guide, next[i])
        and is_direct(guide.catalog, next[i])
        and ends_if_sold(guide.catalog, next[i])
    }

    wanted = quantity.checked_mul(item.quantity) else fail TooLarge {}
    next.push(grow(guide, item.part, wanted, edit room))
  }

  Chain { part: step.source, quantity, link: step.link, next }
}

// Each part in the chain has a route, which is no longer than the first part's.
pub spec fn keeps_to_routes(guide: Guide, chain: Chain) -> Bool {
  every part: Text {
    if visits(chain, part) {
      guide.has_answer(part) and guide.routes[part].depth <= guide.routes[chain.part].depth
    }
  }
}

pub spec fn needs_at_most(chain: Chain, most: Int) -> Bool {
  every part: Text { needed(chain, part) <= most }
}

// No customer is turned away while some chain would have served them.
pub proof fn no_answer_is_missed(guide: Guide, chain: Chain) {
  require is_sound(guide.catalog, guide.model, chain)
  require if guide.avoided is some(number) { not visits(chain, number) }
  claim guide.has_answer(chain.part)

  prove every i in 0..chain.next.size { guide.has_answer(chain.next[i].part) } by {
    no_answer_is_missed(guide, chain.next[i])
  }
}

// How many of each part the chain ends at as an adapter, or in place of one.
pub fn Chain.adapters(self) -> Map<PartNumber, i128> {
  var counts = Map<PartNumber, i128>()
  count_adapters(edit counts, self, false)
  counts
}

fn count_adapters(edit counts: Map<PartNumber, i128>, chain: Chain, is_adapter: Bool) {
  link = chain.link else {
    if is_adapter { counts.get_or_insert(chain.part, 0) += chain.quantity }
    return
  }

  for at, branch in chain.next {
    count_adapters(edit counts, branch, is_adapter or link.replacement.is_adapter_at(at))
  }
}

// Each part that the chain passes through or ends at, as often as it does so.
pub fn Chain.parts(self) -> List<PartNumber> { [@part] + @next.flat_map(branch => branch.parts()) }

// How many links its longest branch has.
pub fn Chain.depth(self) -> Int { @next.map(branch => branch.depth() + 1).max() else 0 }
