// Every way in which an editor can change the catalog.
import ./catalog { Catalog, Model, Part }
import ./checks { Refusal, changed_elsewhere, check_catalog, check_link, check_model, check_part }
import ./guide { Guide }
import ./impact { Loss, are_losses_shown, losses, without }
import ./links { Link, ModelCode, PartNumber }
import ./price_updates { Updates, updated }
import ./search { bare, exact_part }

// `was` is the entry as it stood when its form was opened, or none for a new one.
pub type Change =
  | save_part(number: PartNumber, part: Part, was: Part?)
  | save_model(code: ModelCode, model: Model, was: Model?)
  | save_link(link: Link, was: Link?)
  | remove_part(PartNumber)
  | remove_model(ModelCode)
  | remove_link(Link)
  | discontinue(batch: List<PartNumber>, shown: List<Loss>)
  | price_list(updates: Updates, shown: List<Loss>)
  | replace_all(Catalog)

// Returns the catalog with the change made, or fails with the reason that it can't be.
pub fn changed(before: Catalog, change: Change) -> Catalog fails Refusal {
  // No form takes a part off sale, which would be a way round the preview.
  claim if succeeds and change is not (:discontinue(_, _) | :price_list(_, _) | :replace_all(_)) {
    every number: Text {
      if before.is_on_sale(number) { result.is_on_sale(number) or change == :remove_part(number) }
    }
  }

  // A batch is made whole if all of its losses were shown, and otherwise not at all.
  claim if change is :discontinue(batch, shown) {
    succeeds == (every loss in losses(before, without(before, batch)) { shown.has(loss) })
      and (if succeeds { identical(result, without(before, batch)) })
  }

  // So is a price list, if its parts are still as they were shown.
  claim if change is :price_list(updates, shown) {
    succeeds
        == ((every number, update in updates { before.parts.get(number) == update.was })
          and (every loss in losses(before, updated(before, updates)) { shown.has(loss) }))
      and (if succeeds { identical(result, updated(before, updates)) })
  }

  // No machine loses an answer unseen.
  claim if succeeds and change is (:discontinue(_, shown) | :price_list(_, shown)) {
    every code, model in before.models {
      every number in model.manual {
        if Guide(before, code).has_answer(number) and not shown.has(Loss { model: code, number }) {
          Guide(result, code).has_answer(number)
        }
      }
    }
  }

  // Nor is deleting a part a way round, since it has to be in no link and no manual.
  claim if succeeds and change is :remove_part(number) {
    (every link in before.links { not link.parts().has(number) })
      and every _, model in before.models { not model.manual.has(number) }
  }

  var catalog = before
  match change {
    :save_part(number, part, was) => save_part(edit catalog, number, part, was)
    :save_model(code, model, was) => save_model(edit catalog, code, model, was)
    :save_link(link, was) => save_link(edit catalog, link, was)
    :remove_part(number) => remove_part(edit catalog, number)
    :remove_model(code) => remove_model(edit catalog, code)
    :remove_link(link) =>
      _ = catalog.links.remove(catalog.links.find(link) else fail changed_elsewhere)
    :discontinue(batch, shown) => {
      catalog = without(before, batch)
      if not are_losses_shown(before, catalog, shown) { fail changed_elsewhere }
    }
    :price_list(updates, shown) => {
      if updates.any((number, it) => before.parts.get(number) != it.was) { fail changed_elsewhere }
      catalog = updated(before, updates)
      if not are_losses_shown(before, catalog, shown) { fail changed_elsewhere }
    }
    :replace_all(other) => {
      check_catalog(other)
      catalog = other
    }
  }

  catalog
}

fn save_part(edit catalog: Catalog, number: Str, part: Part, was: Part?) {
  check_part(number, part)
  if was is none and exact_part(catalog, number) is some(twin) {
    fail Refusal { message: "The catalog already has {twin}." }
  }

  if catalog.parts.get(number) != was { fail changed_elsewhere }
  if catalog.is_on_sale(number) and not part.is_on_sale {
    fail Refusal { message: "Use Discontinue to take a part off sale." }
  }

  catalog.parts[number] = part
}

fn save_model(edit catalog: Catalog, code: Str, model: Model, was: Model?) {
  check_model(catalog, code, model)
  if was is none and catalog.models.keys().first_where(it => bare(it) == bare(code)) is some(twin) {
    fail Refusal { message: "The catalog already has the {twin}." }
  }

  if catalog.models.get(code) != was { fail changed_elsewhere }
  catalog.models[code] = model
}

// An edited link keeps its place, since that settles a tie between two chains.
fn save_link(edit catalog: Catalog, link: Link, was: Link?) {
  check_link(catalog, link)
  if link.scope == :only([]) { fail Refusal { message: "Choose at least one machine." } }

  // A file may have the same link twice, and each has to stay editable.
  is_as_before = was is some(opened) and says_the_same(opened, link)
  if not is_as_before and catalog.links.any(other => says_the_same(other, link)) {
    fail Refusal { message: "That link is already in the catalog. Edit it to change its machines." }
  }

  if was is some(earlier) {
    at = catalog.links.find(earlier) else fail changed_elsewhere
    catalog.links[at] = Link { ..link, id: earlier.id }
  } else {
    catalog.links.push(Link { ..link, id: unused_id(catalog.links) })
  }
}

fn says_the_same(a: Link, b: Link) -> Bool {
  a.original == b.original and a.replacement == b.replacement
}

fn unused_id(links: [Link]) -> Int {
  used = Set.of(links.map(link => link.id))
  var id = links.size + 1
  while used.has(id) { id += 1 }
  id
}

fn remove_part(edit catalog: Catalog, number: Str) {
  if catalog.links.any(link => link.parts().has(number))
      or catalog.models.any((_, model) => model.manual.has(number)) {
    fail Refusal { message: "{number} can't be deleted while a link or a manual has it." }
  }

  catalog.parts.retain((other, _) => other != number)
}

// The links forget the machine too, or a new one with the same code would inherit them.
fn remove_model(edit catalog: Catalog, code: Str) {
  catalog.models.retain((other, _) => other != code)
  for edit link in catalog.links {
    if edit link.scope is :only(codes) { codes.retain(other => other != code) }
  }
}
