// What a price list does to the catalog, once its rows have been settled.
import ./catalog { Catalog, Part }
import ./links { PartNumber }
import ./offers { Offer }

// `was` is the part as it stood in the preview.
pub data Update { was: Part, offer: Offer }

pub type Updates = Map<PartNumber, Update>

// The part as the offer would leave it.
pub fn given(part: Part, offer: Offer) -> Part {
  match offer {
    :price(cents) => Part { ..part, cents }
    :no_longer_available => Part { ..part, is_on_sale: false }
  }
}

// The parts that the updates would take off sale.
pub fn going_off_sale(updates: Updates) -> List<PartNumber> {
  updates.keys().filter(number => updates[number].offer == :no_longer_available)
}

// The catalog as it would be with the updates made.
pub fn updated(catalog: Catalog, updates: Updates) -> Catalog {
  claim identical(result.links, catalog.links) and identical(result.models, catalog.models)
  claim every number: Text { result.parts.has(number) == catalog.parts.has(number) }
  claim every number, part in catalog.parts {
    result.parts.get(number) == match updates.get(number)?.offer {
      none => part
      some(:price(cents)) => Part { ..part, cents }
      some(:no_longer_available) => Part { ..part, is_on_sale: false }
    }
  }

  var after = catalog
  for number, update in updates {
    invariant identical(after.links, catalog.links) and identical(after.models, catalog.models)
    invariant every other: Text { after.parts.has(other) == catalog.parts.has(other) }
    invariant every other, part in catalog.parts {
      after.parts.get(other)
        == if updates.get(other) is some(made) and not _rest.has(other) {
          given(part, made.offer)
        } else {
          part
        }
    }

    if edit after.parts.get(number) is some(part) { part = given(part, update.offer) }
  }

  after
}
