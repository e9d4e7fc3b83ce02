// What one machine would lose, and what it would order instead.
import ../rules/catalog { Catalog }
import ../rules/review { Entry, Review }
import ../store
import ../wording
import ./drawing { Drawing }
import ./labels { FitMark, PartLink }

// `after` has the prices for what would be ordered afterward.
pub view ReviewCard(review: Review, after: Catalog) {
  (lost, rerouted) = (review.count(:lost), review.count(:rerouted))

  <article class="card review" class.stranded={lost > 0}>
    <div class="top">
      <h3>
        <b>{review.model}</b>" "
        <span class="muted">{store.catalog.models.get(review.model)?.name else ""}</span>
      </h3>
      if lost > 0 {
        <span class="badge danger">"Loses {lost.with_noun("answer", "answers")}"</span>
      }
      if rerouted > 0 {
        <span class="badge warning">
          "{rerouted.with_noun("answer changes", "answers change")}"
        </span>
      }
      <div class="tiles end" aria-hidden="true">
        for entry in review.entries {
          <span class="tile {entry.fate.name}" title="{entry.number} {entry.fate.label}">
            <Drawing category={store.catalog.parts.get(entry.number)?.category else :other}/>
          </span>
        }
      </div>
    </div>
    for entry in review.entries if entry.fate == :lost {
      <Difference entry={entry} model={review.model} after={after}/>
    }
    for entry in review.entries if entry.fate == :rerouted {
      <Difference entry={entry} model={review.model} after={after}/>
    }
    if not review.lost_successors.is_empty() {
      <small class="later muted">
        "Not in its manual, but left with no answer: {review.lost_successors.join(", ")}"
      </small>
    }
  </article>
}

view Difference(entry: Entry, model: Str, after: Catalog) {
  <div class="difference {entry.fate.name}">
    <div>
      <PartLink number={entry.number} model={model}/>
      <small>{store.catalog.name_of(entry.number)}</small>
    </div>
    <div>
      <small class="muted">"Today"</small>
      <span class="before">
        {wording.outcome(store.catalog, entry.before)}
        if entry.was_doubtful { <FitMark/> }
      </span>
    </div>
    <div>
      <small class="muted">"Afterward"</small>
      <span class="after">
        {wording.outcome(after, entry.after)}
        if entry.will_be_doubtful { <FitMark/> }
      </span>
    </div>
  </div>
}
