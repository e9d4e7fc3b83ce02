// How taking parts off sale would leave each machine, number by number, for an editor to read
// first. This compares each number's own answer, as Machines shows it. A link's form, in
// list_changes.stet, compares the list that Look up shows first, which is another way if that
// answer is too large.
import ./catalog { Catalog, Model }
import ./conflicts { stricter_on }
import ./guide { Guide }
import ./impact { Loss }
import ./links { ModelCode, PartNumber }
import ./order { Answer, answer, is_same_list }
import ./short_answer { ShortAnswer, short_answer }

pub table Fate | label: Str {
  kept         | "keeps its answer"
  rerouted     | "gets a different answer"
  lost         | "loses its answer"
  unanswered   | "has no answer already"
}

pub data Shift { before: ShortAnswer, after: ShortAnswer }

// What would become of one number in a manual. Only one that's lost or rerouted has a `shift`,
// since checking the fit of all the others would slow the preview.
pub data Forecast { key number: PartNumber, fate: Fate, shift: Shift? }

// `lost_successors` aren't in the manual, but may have been fitted since, and lose their answers.
pub data Review {
  key model: ModelCode,
  forecasts: List<Forecast>,
  lost_successors: List<PartNumber>,
}

pub fn Review.count(self, fate: Fate) -> Int { @forecasts.count(forecast => forecast.fate == fate) }

pub fn Review.has_changes(self) -> Bool {
  @count(:lost) > 0 or @count(:rerouted) > 0 or not @lost_successors.is_empty()
}

// The machines that fare worst come first. `lost` is what `losses` gives for the two catalogs.
pub fn reviews(before: Catalog, after: Catalog, lost: [Loss]) -> List<Review> {
  all = after.models.map(
    (code, model) => review(model, Guide(before, code), Guide(after, code), lost)
  )
  all.sorted_by(it => (-it.count(:lost), -it.count(:rerouted), -it.lost_successors.size))
}

fn review(model: Model, before: Guide, after: Guide, lost: [Loss]) -> Review {
  stricter_before = stricter_on(before.catalog, before.model)
  stricter_after = stricter_on(after.catalog, after.model)
  forecasts = model.manual.map(number => {
    (was, will_be) = (answer(before, number), answer(after, number))
    is_lost = lost.has(Loss { model: after.model, number })
    fate = fate_of(was, will_be, is_lost)
    if fate is :kept | :unanswered { return Forecast { number, fate, shift: none } }
    shift = Shift {
      before: short_answer(stricter_before, was),
      after: short_answer(stricter_after, will_be),
    }

    Forecast { number, fate, shift }
  })

  var lost_successors = List<PartNumber>()
  for number in before.catalog.numbers_on(before.model) {
    if before.has_answer(number) and not after.has_answer(number) and not model.manual.has(number) {
      lost_successors.push(number)
    }
  }

  Review { model: after.model, forecasts, lost_successors: lost_successors.sorted() }
}

fn fate_of(before: Answer, after: Answer, is_lost: Bool) -> Fate {
  if is_lost { return :lost }
  if after is :nothing { return :unanswered }
  if is_same_list(before, after) { :kept } else { :rerouted }
}
