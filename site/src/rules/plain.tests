// A slow and plain reading of README.md's rules, for tests to compare with. It tries every chain
// from the old number forward, which is the opposite of how a Guide works, and calls none of the
// rules.
import ./catalog { Catalog }
import ./chain { Chain }
import ./links { Item, Link }

// What the link puts in place of one of the number on the machine, if it may be followed.
pub fn leads_to(catalog: Catalog, model: Str, candidate: Link, number: Str) -> List<Item>? {
  next = try leads_straight_to(catalog, model, candidate, number)
  if one_piece(next) is some(part) and goes_astray(catalog, model, [number, part]) { return none }
  next
}

fn one_piece(items: [Item]) -> Text? {
  if items.sum(item => item.quantity) == 1 { items[0].part } else { none }
}

// Whether this run of swaps, or any longer one, ends at a part that its first couldn't swap for.
fn goes_astray(catalog: Catalog, model: Str, run: [Text]) -> Bool {
  (first, last) = (run[0], run[run.size - 1])
  straight = Link { id: 0, original: first, replacement: :one_way(last) }
  if is_outranked(catalog, model, straight, first, last) { return true }
  not catalog.parts[last].is_on_sale and catalog.links.any(further => {
    next = leads_straight_to(catalog, model, further, last) else return false
    one_piece(next) is some(part)
      and not run.has(part)
      and goes_astray(catalog, model, run + [part])
  })
}

// The same as `leads_to`, if only the links between the same two parts are compared.
fn leads_straight_to(catalog: Catalog, model: Str, candidate: Link, number: Str) -> List<Item>? {
  next: List<Item> = match candidate.replacement {
    :both_ways(other) if other == number => [Item { part: candidate.original }]
    _ if candidate.original != number => return none
    :one_way(other) | :both_ways(other) => [Item { part: other }]
    :set(items) => items
    :adapted(other, adapter) => [Item { part: other }, adapter]
  }

  if is_for_others(candidate, model) { return none }
  if next.any(item => is_outranked(catalog, model, candidate, number, item.part)) { return none }
  next
}

fn is_for_others(link: Link, model: Str) -> Bool {
  link.scope is :only(models) and not models.has(model)
}

fn is_outranked(catalog: Catalog, model: Str, candidate: Link, from: Str, to: Str) -> Bool {
  adapters = adapters_between(catalog, model, from, to)
  match candidate.replacement {
    :one_way(_) | :both_ways(_) => is_reversed(catalog, model, from, to) or not adapters.is_empty()
    :set(items) => {
      each_piece = items.flat_map(piece => List.filled(piece.quantity, piece.part))
      (is_reversed(catalog, model, from, to) and each_piece.size == 1)
        or lacks_adapter(each_piece, to, adapters)
    }
    :adapted(_, _) => false
  }
}

fn is_reversed(catalog: Catalog, model: Str, from: Str, to: Str) -> Bool {
  catalog.links.any(other => {
    not is_for_others(other, model) and other.original == to and other.replacement == :one_way(from)
  })
}

fn adapters_between(catalog: Catalog, model: Str, from: Str, to: Str) -> List<Item> {
  var adapters = List<Item>()
  for other in catalog.links {
    if is_for_others(other, model) { continue }
    if other.original == from and other.replacement is :adapted(part, adapter) and part == to {
      adapters.push(adapter)
    }
  }

  adapters
}

fn lacks_adapter(each_piece: [Text], part: Str, adapters: [Item]) -> Bool {
  not adapters.is_empty() and adapters.all(adapter => {
    each_piece.count(it => it == adapter.part)
      < each_piece.count(it => it == part) * adapter.quantity
  })
}

// `behind` has the numbers that the chain may not come to.
fn can_order(catalog: Catalog, model: Str, number: Str, behind: [Text], links_left: Int) -> Bool {
  if behind.has(number) { return false }
  if catalog.parts[number].is_on_sale { return true }
  links_left > 0 and catalog.links.any(candidate => {
    next = leads_to(catalog, model, candidate, number) else return false
    next.all(item => can_order(catalog, model, item.part, behind + [number], links_left - 1))
  })
}

// The fewest links that the longest branch of a chain from the number can have.
pub fn fewest_links(catalog: Catalog, model: Str, number: Str, behind: [Text] = []) -> Int? {
  for depth in 0..catalog.parts.size {
    if can_order(catalog, model, number, behind, depth) { return depth }
  }

  none
}

// The shortest chain, and of those the one with the earliest link.
pub fn best_chain(catalog: Catalog, model: Str, wanted: Item, behind: [Text] = []) -> Chain? {
  depth = try fewest_links(catalog, model, wanted.part, behind)
  if depth == 0 {
    return Chain { part: wanted.part, quantity: wanted.quantity, link: none, next: [] }
  }

  first = try catalog.links.first_where(candidate => {
    next = leads_to(catalog, model, candidate, wanted.part) else return false
    next.all(item => can_order(catalog, model, item.part, behind, depth - 1))
  })

  chain_by(catalog, model, first, wanted, behind)
}

// The best chain that begins with this link.
pub fn chain_by(catalog: Catalog, model: Str, first: Link, wanted: Item, behind: [Text]) -> Chain? {
  var next = List<Chain>()
  for item in try leads_to(catalog, model, first, wanted.part) {
    needed = Item { part: item.part, quantity: wanted.quantity * item.quantity }
    next.push(try best_chain(catalog, model, needed, behind))
  }

  Chain { part: wanted.part, quantity: wanted.quantity, link: first, next }
}

// Each part that the chain ends at, once for each one that's wanted.
pub fn pieces(chain: Chain) -> List<Text> {
  if chain.next.is_empty() { return List.filled(chain.quantity, chain.part) }
  chain.next.flat_map(pieces).sorted()
}

// Each piece to order for one of the number.
pub fn best_list(catalog: Catalog, model: Str, number: Str) -> List<Text>? {
  best_chain(catalog, model, Item { part: number }).map(pieces)
}

fn longest_branch(chain: Chain) -> Int {
  var longest = 0
  for branch in chain.next { longest = max(longest, longest_branch(branch) + 1) }
  longest
}

// The best chain, and then the best for each other list that one of the number's links leads to.
pub fn offered_chains(catalog: Catalog, model: Str, wanted: Item) -> List<Chain> {
  best = best_chain(catalog, model, wanted) else return []
  all = [best] + catalog.links.filter_map(it => chain_by(catalog, model, it, wanted, [wanted.part]))
  Set.of(all.map(pieces))
    .keys()
    .filter_map(list => all.filter(chain => pieces(chain) == list).min_by(longest_branch))
}

// The manual's numbers, and all that their links lead to.
pub fn fitted(catalog: Catalog, model: Str) -> Set<Text> {
  var found = Set.of(catalog.models[model].manual)
  for _ in 0..catalog.parts.size {
    for number in found.keys() {
      for candidate in catalog.links {
        for item in leads_to(catalog, model, candidate, number) else continue {
          found.add(item.part)
        }
      }
    }
  }

  found
}

// The warnings for a chain that goes round a stricter link, in alphabetical order.
pub fn warnings(catalog: Catalog, model: Str, chain: Chain) -> List<Text> {
  var found = Set<Text>()
  for top in [chain] + all_below(chain) {
    each_piece = all_below(top).flat_map(it => List.filled(it.quantity, it.part))
    for part in Set.of(each_piece) {
      if is_reversed(catalog, model, top.part, part) {
        found.add("{top.part} replaces {part} one way only, and this list goes the other way.")
      }

      adapters = adapters_between(catalog, model, top.part, part)
      if lacks_adapter(each_piece, part, adapters) {
        names =
          adapters.map(it => if it.quantity == 1 { it.part } else { "{it.quantity} × {it.part}" })
        needed = "adapter {Set.of(names).keys().join(" or ")}"
        found.add("{part} needs {needed} to replace {top.part}, and this list may be short of it.")
      }
    }
  }

  found.map(warning => "{warning} Check that it fits.").sorted()
}

fn all_below(chain: Chain) -> List<Chain> { chain.next + chain.next.flat_map(all_below) }
