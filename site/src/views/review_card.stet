// What one machine would lose, and what it would order instead.
import ../rules/catalog { Catalog }
import ../rules/review { Forecast, Review }
import ../store
import ./drawing { Drawing }
import ./labels { PartLink }
import ./one_line { OneLine }

// `after` has the prices for what would be ordered afterward.
pub view ReviewCard(review: Review, after: Catalog) {
  (lost, rerouted) = (review.count(:lost), review.count(:rerouted))

  <article class="card review" class.stranded={lost > 0}>
    <div class="top">
      <h3>
        <b>{review.model}</b>" "
        <span class="muted">{store.catalog.models.get(review.model)?.name else ""}</span>
      </h3>
      if lost > 0 {
        <span class="badge danger">"Loses {lost.with_noun("answer", "answers")}"</span>
      }
      if rerouted > 0 {
        <span class="badge warning">
          "{rerouted.with_noun("answer changes", "answers change")}"
        </span>
      }
      <div class="tiles end" aria-hidden="true">
        for forecast in review.forecasts {
          <span class="tile {forecast.fate.name}" title="{forecast.number} {forecast.fate.label}">
            <Drawing category={store.catalog.parts.get(forecast.number)?.category else :other}/>
          </span>
        }
      </div>
    </div>
    for forecast in review.forecasts if forecast.fate == :lost {
      <Difference forecast={forecast} model={review.model} after={after}/>
    }
    for forecast in review.forecasts if forecast.fate == :rerouted {
      <Difference forecast={forecast} model={review.model} after={after}/>
    }
    if not review.lost_successors.is_empty() {
      <small class="later muted">
        "Not in its manual, but left with no answer: {review.lost_successors.join(", ")}"
      </small>
    }
  </article>
}

view Difference(forecast: Forecast, model: Str, after: Catalog) {
  shift = forecast.shift else return

  <div class="difference {forecast.fate.name}">
    <div>
      <PartLink number={forecast.number} model={model}/>
      <small>{store.catalog.name_of(forecast.number)}</small>
    </div>
    <div>
      <small class="muted">"Today"</small>
      <span class="before">
        <OneLine answer={shift.before} catalog={store.catalog} keeps_numbers_whole={false}/>
      </span>
    </div>
    <div>
      <small class="muted">"Afterward"</small>
      <span class="after">
        <OneLine answer={shift.after} catalog={after} keeps_numbers_whole={false}/>
      </span>
    </div>
  </div>
}
