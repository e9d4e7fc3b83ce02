// The lines that a batch would take off quotes' orders. It's only for the editor to know.
import ../quote_store
import ../quote_wording
import ../rules/catalog { Catalog }
import ../rules/tally { taken_off, tallies }
import ../store

pub view QuoteLosses(after: Catalog) {
  live quotes = quote_store.book.values()
  live today = tallies(store.catalog, @quotes)
  live afterward = tallies(after, @quotes)
  live lost = List.filled_by(@quotes.size, at => taken_off(@today[at], @afterward[at]))

  if @lost.all(entries => entries.is_empty()) { return }
  <article class="card quote-losses">
    <h3>"These lines would come off a quote's order"</h3>
    for at, quote in @quotes if not @lost[at].is_empty() key at {
      <div>
        <p>
          <a href="/quotes/{quote_store.book.key_at(at)}">{quote.name}</a>" for the {quote.model}"
        </p>
        <ul>
          for entry in @lost[at] key entry.place {
            <li>{quote_wording.fate(entry)}</li>
          }
        </ul>
      </div>
    }
  </article>
}
