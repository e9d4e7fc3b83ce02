// A link says what can take the place of a part, and on which machines.
import json { Json }

pub type PartNumber = Text
pub type ModelCode = Text
pub type Quantity = Int where it >= 1, "must be a whole number, 1 or more"

pub data Item is Json { part: PartNumber, quantity: Quantity = 1 }

// An empty set would answer a customer with nothing to order.
pub type Contents = List<Item> where it.size >= 1, "must have at least one part"

pub type Replacement =
  | one_way(PartNumber)
  | both_ways(PartNumber)
  | set(Contents)
  | adapted(part: PartNumber, adapter: Item)

pub Replacement is Json

// These are separate cases so that a list which loses its last machine doesn't come to mean all.
pub type Scope = all_models | only(List<ModelCode>)
pub Scope is Json

pub data Link is Json {
  key id: Int,
  original: PartNumber,
  replacement: Replacement,
  scope: Scope = :all_models,
  note: Text = "",
}

pub fn Link.applies_to(self, model: Str) -> Bool {
  match @scope {
    :all_models => true
    :only(models) => models.has(model)
  }
}

// What it takes to replace one of the original part. An adapter comes last.
pub fn Replacement.items(self) -> List<Item> {
  claim not result.is_empty()

  match self {
    :one_way(part) | :both_ways(part) => [Item { part }]
    :set(items) => items
    :adapted(part, adapter) => [Item { part }, adapter]
  }
}

// What a swap gives, which is one piece for one. A larger set isn't a swap, and nor is a part with
// its adapter.
pub fn Replacement.only_piece(self) -> Str? {
  match self {
    :one_way(part) | :both_ways(part) => part
    :set(items) if items.size == 1 and items[0].quantity == 1 => items[0].part
    else => none
  }
}

// A link as it's followed in one direction, from one `source` to all of `items`.
pub data Step { link: Link, source: PartNumber, items: List<Item> }

pub fn Link.forward(self) -> Step {
  Step { link: self, source: @original, items: @replacement.items() }
}

pub fn Link.backward(self) -> Step? {
  claim (result is not none) == (@replacement is :both_ways(_))

  :both_ways(other) = @replacement else return none
  Step { link: self, source: other, items: [Item { part: @original }] }
}

pub fn Link.steps(self) -> List<Step> {
  if @backward() is some(back) { [@forward(), back] } else { [@forward()] }
}

// Every part that the link names, with the original first.
pub fn Link.parts(self) -> List<PartNumber> {
  claim result.first() == @original
  claim match @replacement {
    :one_way(part) | :both_ways(part) => result.has(part)
    :set(items) => every item in items { result.has(item.part) }
    :adapted(part, adapter) => result.has(part) and result.has(adapter.part)
  }

  [@original] + @replacement.items().map(item => item.part)
}

// A Replacement's case, without its parts.
pub table Kind | label: Str {
  one_way      | "One way"
  both_ways    | "Both ways"
  set          | "Set"
  adapted      | "With adapter"
}

pub fn Replacement.kind(self) -> Kind {
  match self {
    :one_way(_) => :one_way
    :both_ways(_) => :both_ways
    :set(_) => :set
    :adapted(_, _) => :adapted
  }
}

// Whether the item at this position among `items` is the adapter.
pub fn Replacement.is_adapter_at(self, position: Int) -> Bool {
  self is :adapted(_, _) and position == 1
}
