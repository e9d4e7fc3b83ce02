// How a change would leave each machine, number by number, for an editor to read first.
import ./catalog { Catalog, Model }
import ./guide { Guide }
import ./impact { Loss }
import ./links { ModelCode, PartNumber }
import ./order { Answer, Lines, answer }

pub table Fate | label: Str {
  kept         | "keeps its answer"
  rerouted     | "gets a different answer"
  lost         | "loses its answer"
  unanswered   | "has no answer already"
}

pub data Entry { key number: PartNumber, fate: Fate, before: Answer, after: Answer }

// `lost_successors` aren't in the manual, but may have been fitted since, and lose their answers.
pub data Review { key model: ModelCode, entries: List<Entry>, lost_successors: List<PartNumber> }

pub fn Review.count(self, fate: Fate) -> Int { @entries.count(entry => entry.fate == fate) }

// The machines that fare worst come first. `lost` is what `losses` gives for the two catalogs.
pub fn reviews(before: Catalog, after: Catalog, lost: [Loss]) -> List<Review> {
  all = after.models.map(
    (code, model) => review(model, Guide(before, code), Guide(after, code), lost)
  )
  all.sorted_by(it => (-it.count(:lost), -it.count(:rerouted), -it.lost_successors.size))
}

fn review(model: Model, before: Guide, after: Guide, lost: [Loss]) -> Review {
  entries = model.manual.map(number => {
    (was, will_be) = (answer(before, number), answer(after, number))
    is_lost = lost.has(Loss { model: after.model, number })
    Entry { number, fate: fate_of(was, will_be, is_lost), before: was, after: will_be }
  })

  var lost_successors = List<PartNumber>()
  for number in before.catalog.numbers_on(before.model) {
    if before.has_answer(number) and not after.has_answer(number) and not model.manual.has(number) {
      lost_successors.push(number)
    }
  }

  Review { model: after.model, entries, lost_successors: lost_successors.sorted() }
}

fn fate_of(before: Answer, after: Answer, is_lost: Bool) -> Fate {
  if is_lost { return :lost }
  if after is :nothing { return :unanswered }
  if lines_of(before) == lines_of(after) { :kept } else { :rerouted }
}

fn lines_of(given: Answer) -> Lines? {
  if given is :found(order) { order.lines } else { none }
}
