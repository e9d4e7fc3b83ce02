// All that the editors maintain. It's one plain value, so it can be saved, undone and compared.
import json { Json }
import ./conflicts { restrictions_on, ruled_out_by }
import ./links { Link, ModelCode, PartNumber, Step }

pub table Category | label: Str {
  belt             | "Belts"
  pulley           | "Pulleys"
  bearing          | "Bearings"
  spindle          | "Spindles"
  blade            | "Blades"
  fuel             | "Fuel system"
  filter           | "Filters"
  ignition         | "Ignition"
  cable            | "Cables"
  seal             | "Seals"
  bracket          | "Brackets"
  fastener         | "Fasteners"
  other            | "Other"
}

pub Category is Json

// This is low enough that no total can overflow.
pub const max_cents = 99_999_999_999

pub type Cents = Int where 0 <= it <= max_cents, "must be from 0 to 999,999,999.99 dollars"

// A file may leave a price out, which can't be told from a part that's free. So 0 is no price.
pub fn is_price(cents: i128) -> Bool { cents > 0 }

pub data Part is Json {
  name: Text,
  category: Category = :other,
  cents: Cents = 0,
  is_on_sale: Bool,
}

// `manual` has the numbers that were printed in the machine's own parts list.
pub data Model is Json { name: Text, years: Text = "", manual: List<PartNumber> = [] }

pub data Catalog is Json {
  parts: Map<PartNumber, Part>,
  models: Map<ModelCode, Model>,
  links: List<Link>,
}

pub fn Catalog.empty() -> Catalog { Catalog { parts: Map(), models: Map(), links: [] } }

pub fn Catalog.is_on_sale(self, number: Str) -> Bool {
  @parts.get(number) is some(part) and part.is_on_sale
}

pub fn Catalog.has_price(self, number: Str) -> Bool {
  @parts.get(number) is some(part) and is_price(part.cents)
}

pub fn Catalog.name_of(self, number: Str) -> Str { @parts.get(number)?.name else "" }

// For a screen that always shows some machine, whatever its address says.
pub fn Catalog.model_or_first(self, code: Str) -> Text {
  if @models.has(code) { code } else { @models.keys().first() else "" }
}

// Every way to follow a link, on any machine, by the part that it starts from.
pub fn Catalog.steps_by_source(self) -> Map<PartNumber, List<Step>> {
  var steps = Map<PartNumber, List<Step>>()
  for link in @links {
    for step in link.steps() { steps.get_or_insert(step.source, []).push(step) }
  }

  steps
}

// The numbers that could be fitted to a machine: those in its manual, and all that replace them.
pub fn Catalog.numbers_on(self, model: Str) -> Set<PartNumber> {
  (steps, restrictions) = (@steps_by_source(), restrictions_on(self, model))
  var found = Set<PartNumber>()
  var waiting = copy (@models.get(model) else return found).manual
  while waiting.pop() is some(number) {
    if found.has(number) { continue }
    found.add(number)
    for step in steps.get(number) else continue {
      if step.link.applies_to(model) and ruled_out_by(self, restrictions, step) is none {
        waiting += step.items.map(item => item.part)
      }
    }
  }

  found
}
