// What saving or deleting a link would do to the manuals and the quotes. It never blocks the edit.
import ../quote_impact { quote_impact }
import ../quote_wording
import ../rules/catalog { Catalog }
import ../rules/changes { Change }
import ../rules/conflicts { stricter_on }
import ../rules/impact { Loss }
import ../rules/list_changes { ListChange, list_changes }
import ../rules/short_answer { short_answer }
import ../store
import ../views/one_line { OneLine }
import ../wording

pub table Doing | label: Str {
  saving        | "Saving"
  deleting      | "Deleting"
}

pub view LinkEffect(change: Change, doing: Doing) {
  live after = store.preview(change)

  // A form that's just been opened would save the link as it is, which needs no search.
  if @after is some(catalog) and catalog.links != store.catalog.links {
    <div class="link-effect {doing.name}">
      <Orders after={catalog} doing={doing.label}/>
      <QuoteLines after={catalog} doing={doing.label}/>
    </div>
  }
}

view Orders(after: Catalog, doing: Str) {
  live changed = list_changes(store.catalog, after)
  live gained = places(@changed.filter(it => it.before is :nothing))
  live lost = places(@changed.filter(it => it.after is :nothing))

  if not @gained.is_empty() {
    <small class="effect success">"{doing} would give an answer to {@gained}."</small>
  }
  if not @lost.is_empty() {
    <small class="effect warning">"{doing} would leave no answer for {@lost}."</small>
  }
  <Account
    title="{doing} would change {@changed.size.with_noun("order", "orders")}"
    count={@changed.size}
  >
    for code in Set.of(@changed.map(it => it.model)).keys() {
      <MachineOrders changed={@changed.filter(it => it.model == code)} model={code} after={after}/>
    }
  </Account>
}

fn places(changed: [ListChange]) -> Text {
  wording.places(changed.map(it => Loss { model: it.model, number: it.number }))
}

view MachineOrders(changed: [ListChange], model: Str, after: Catalog) {
  (today, afterward) = (stricter_on(store.catalog, model), stricter_on(after, model))

  for it in changed key it.number {
    <li>
      <b>"{it.number} on the {model}"</b>
      <div>
        <span class="muted">"from "</span>
        <OneLine answer={short_answer(today, it.before)} catalog={store.catalog}/>
      </div>
      <div>
        <span class="muted">"to "</span>
        <OneLine answer={short_answer(afterward, it.after)} catalog={after}/>
      </div>
    </li>
  }
}

view QuoteLines(after: Catalog, doing: Str) {
  live impact = quote_impact(after)
  live count = @impact.losses.sum(loss => loss.lines.size)

  <Account
    title="{doing} would take {@count.with_noun("line", "lines")} off a quote's order"
    count={@count}
  >
    for loss in @impact.losses {
      for tallied in loss.lines key tallied.place {
        <li>
          <b>"{loss.name} for the {loss.model}"</b>
          <div>{quote_wording.fate(tallied)}</div>
        </li>
      }
    }
  </Account>
}

// Any more than this would push the form's buttons far down.
const most_unfolded = 8

// There may be tens of thousands of rows, so those that are folded away aren't drawn.
view Account(title: Str, count: Int, children: view()) {
  var is_unfolded = false

  if count == 0 { return }
  <div class="account">
    <div class="row">
      <h3>{title}</h3>
      if count > most_unfolded {
        <button
          type="button"
          class="link"
          aria-expanded={@is_unfolded}
          on.click={@is_unfolded = not @is_unfolded}
        >
          "{if @is_unfolded { "Hide" } else { "Show" }} all {count.with_commas()}"
        </button>
      }
    </div>
    if count <= most_unfolded or @is_unfolded {
      <ul class.long={count > most_unfolded}>children()</ul>
    }
  </div>
}
