// What a change to the catalog would cost each machine, worked out before it's made.
import ./catalog { Catalog, Part }
import ./guide { Guide }
import ./links { ModelCode, PartNumber }

// A number in a machine's manual that has an answer now, and would have none.
pub data Loss { model: ModelCode, number: PartNumber }

pub fn losses(before: Catalog, after: Catalog) -> List<Loss> {
  claim every loss: Loss { result.has(loss) == is_lost(before, after, loss) }
  claim terminates

  // Whatever the new catalog lacks, no customer who's answered today is turned away unannounced.
  claim every code, model in before.models {
    every number in model.manual {
      if Guide(before, code).has_answer(number) and not result.has(Loss { model: code, number }) {
        after.models.has(code) and Guide(after, code).has_answer(number)
      }
    }
  }

  var found = List<Loss>()
  for code, model in before.models {
    invariant every loss: Loss {
      found.has(loss) == (not _rest.has(loss.model) and is_lost(before, after, loss))
    }

    // A machine that's gone has nothing to order from.
    guide = if after.models.has(code) { Guide(after, code) } else { Guide(Catalog.empty(), code) }

    // Most machines lose nothing, which takes only one of the two searches to see.
    if model.manual.all(number => guide.has_answer(number)) { continue }
    found += losses_among(model.manual, Guide(before, code), guide)
  }

  found
}

spec fn is_lost(before: Catalog, after: Catalog, loss: Loss) -> Bool {
  before.models.get(loss.model) is some(model)
    and model.manual.has(loss.number)
    and Guide(before, loss.model).has_answer(loss.number)
    and not (after.models.has(loss.model) and Guide(after, loss.model).has_answer(loss.number))
}

fn losses_among(manual: [PartNumber], before: Guide, after: Guide) -> List<Loss> {
  claim every loss: Loss {
    result.has(loss)
      == (loss.model == after.model
        and manual.has(loss.number)
        and before.has_answer(loss.number)
        and not after.has_answer(loss.number))
  }

  var found = List<Loss>()
  for number in manual {
    if before.has_answer(number) and not after.has_answer(number) {
      found.push(Loss { model: after.model, number })
    }
  }

  found
}

// Whether the editor was `shown` every loss. That may not be so if another tab has changed the
// catalog since the preview.
pub fn are_losses_shown(before: Catalog, after: Catalog, shown: [Loss]) -> Bool {
  claim result == every loss in losses(before, after) { shown.has(loss) }

  // No machine loses an answer unseen.
  claim if result {
    every loss: Loss {
      if is_lost(before, after, loss) { shown.has(loss) }
    }
  }

  losses(before, after).all(loss => shown.has(loss))
}

// The machines that have any of these losses, in the catalog's order.
pub fn stranded(catalog: Catalog, lost: [Loss]) -> List<ModelCode> {
  claim every code: Text {
    result.has(code) == (catalog.models.has(code) and any loss in lost { loss.model == code })
  }

  catalog.models.keys().filter(code => lost.any(loss => loss.model == code))
}

// The catalog as it would be with the batch discontinued.
pub fn without(catalog: Catalog, batch: [PartNumber]) -> Catalog {
  claim every number: Text {
    result.is_on_sale(number) == (catalog.is_on_sale(number) and not batch.has(number))
  }

  claim identical(result.links, catalog.links) and identical(result.models, catalog.models)
  claim every number, part in catalog.parts {
    result.parts.get(number) == Part { ..part, is_on_sale: result.is_on_sale(number) }
  }

  var after = catalog
  for number in batch {
    if edit after.parts.get(number) is some(part) { part.is_on_sale = false }
  }

  after
}
