// How large an answer is, so that claims can say when it has to be listed. Nothing here runs.
import ./guide { Guide }
import ./links { Item }

// These are README.md's limits, and are written out so that a slip in the code's can't move them.
pub spec fn can_be_listed(entry_count: Int, piece_count: Int) -> Bool {
  entry_count <= 500 and piece_count <= Int.max_value()
}

// How many entries the number's chain has.
pub spec fn entries(guide: Guide, number: Str) -> Int {
  claim result >= 1
  decreases (depth(guide, number) + 1, 0, 0)

  step = guide.routes.get(number)?.step else return 1
  1 + entries_of(guide, step.items)
}

pub spec fn entries_of(guide: Guide, items: [Item]) -> Int {
  claim result >= 0
  decreases (beyond(guide, items), 1, items.size)

  last = items.last() else return 0
  entries_of(guide, items[..items.size - 1]) + entries(guide, last.part)
}

// How many pieces the number's list comes to, over all of its lines.
pub spec fn pieces(guide: Guide, number: Str, quantity: Int) -> Int {
  claim if quantity >= 1 { result >= quantity }
  decreases (depth(guide, number) + 1, 0, 0)

  step = guide.routes.get(number)?.step else return quantity
  pieces_of(guide, step.items, quantity)
}

pub spec fn pieces_of(guide: Guide, items: [Item], quantity: Int) -> Int {
  claim if quantity >= 1 {
    result >= (if items.is_empty() { 0 } else { quantity })
  }

  decreases (beyond(guide, items), 1, items.size)

  last = items.last() else return 0
  pieces_of(guide, items[..items.size - 1], quantity)
    + pieces(guide, last.part, quantity * last.quantity)
}

spec fn depth(guide: Guide, number: Str) -> Int { guide.routes.get(number)?.depth else 0 }

// One more than the greatest depth among the items.
spec fn beyond(guide: Guide, items: [Item]) -> Int {
  claim result >= 0
  claim items.is_empty() or any item in items { result == depth(guide, item.part) + 1 }

  last = items.last() else return 0
  max(beyond(guide, items[..items.size - 1]), depth(guide, last.part) + 1)
}
