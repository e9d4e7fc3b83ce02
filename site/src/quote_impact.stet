// The lines that a change to the catalog would take off the saved quotes' orders.
import ./quote_store
import ./rules/catalog { Catalog }
import ./rules/links { ModelCode }
import ./rules/tally { TalliedLine, taken_off, tallies }
import ./store

// One quote, and the lines that it would lose, as they'd stand afterward.
pub data QuoteLoss { key id: Text, name: Text, model: ModelCode, lines: List<TalliedLine> }

// This is a helper so that `today` isn't worked out again each time that `after` changes.
pub helper quote_impact(after: Catalog) {
  live quotes = quote_store.book.values()
  live today = tallies(store.catalog, @quotes)
  live afterward = tallies(after, @quotes)

  live each_quote = List.filled_by(@quotes.size, at => QuoteLoss {
    id: quote_store.book.key_at(at),
    name: @quotes[at].name,
    model: @quotes[at].model,
    lines: taken_off(@today[at], @afterward[at]),
  })

  pub live losses = @each_quote.filter(loss => not loss.lines.is_empty())
}
