// The lines that a batch would take off quotes' orders. It's only for the editor to know.
import ../quote_impact { quote_impact }
import ../quote_wording
import ../rules/catalog { Catalog }

pub view QuoteLosses(after: Catalog) {
  live impact = quote_impact(after)

  if @impact.losses.is_empty() { return }
  <article class="card quote-losses">
    <h3>"These lines would come off a quote's order"</h3>
    for loss in @impact.losses {
      <div>
        <p><a href="/quotes/{loss.id}">{loss.name}</a>" for the {loss.model}"</p>
        <ul>
          for tallied in loss.lines key tallied.place {
            <li>{quote_wording.fate(tallied)}</li>
          }
        </ul>
      </div>
    }
  </article>
}
