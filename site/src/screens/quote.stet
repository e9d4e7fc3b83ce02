// One quote: its lines, and the order that they add up to.
import icons { Icon }
import router
import unicode
import widgets/dialog
import ../frame { Frame }
import ../notices { try_or_tell }
import ../quote_store
import ../rules/guide { Guide }
import ../rules/quote { Quote }
import ../rules/quote_edits { Edit, Pick }
import ../rules/tally { tally }
import ../store
import ../views/order_slip { QuoteSlip }
import ../views/quote_line { QuoteLine }

view QuoteScreen(id: Text) at "/quotes/{id}" in Frame {
  if quote_store.book.get(id) is some(quote) {
    <title>"{quote.name} · Successor"</title>
    <Heading id={id} quote={quote}/>
    <div class="details screen-only">
      <Details id={id} quote={quote}/>
      <RowsForm id={id} model={quote.model}/>
    </div>
    <Sheet id={id} quote={quote} model={quote.model}/>
  } else {
    <title>"Not found · Successor"</title>
    <div class="empty">
      <h1>"This quote can't be found"</h1>
      <a href="/quotes">"See all quotes"</a>
    </div>
  }
}

view Heading(id: Str, quote: Quote) {
  <header>
    <hgroup>
      <h1>{quote.name}</h1>
      <p>
        "Quote for the {quote.model} {store.catalog.models.get(quote.model)?.name else "(deleted)"}"
      </p>
    </hgroup>
    <button class="ghost danger screen-only" on.click={ask_to_delete(id, quote)}>
      <Icon name={icons.trash_2}/>"Delete quote"
    </button>
  </header>
}

action ask_to_delete(id: Text, quote: Quote) {
  skip if running

  detail = "Undo won't bring it back."
  if await dialog.confirm(
    "Delete {quote.name}?",
    detail: detail,
    accept: "Delete",
    is_destructive: true,
  ) and try_or_tell(() => quote_store.apply(id, :delete(quote), done: "Deleted {quote.name}")) {
    router.replace("/quotes")
  }
}

fn revise(id: Str, change: Edit) { try_or_tell(() => quote_store.apply(id, :revise(change))) }

view Details(id: Str, quote: Quote) {
  <div class="pair">
    <label>
      "Name"
      <input value={quote.name} on.change={revise(id, :rename(value.trim(), quote.name))}/>
    </label>
    <label>
      "Machine"
      <select value={quote.model} on.change={revise(id, :set_model(value, quote.model))}>
        if not store.catalog.models.has(quote.model) {
          <option value={quote.model}>"{quote.model} (deleted)"</option>
        }
        for code, machine in store.catalog.models {
          <option value={code}>"{code} {machine.name}"</option>
        }
      </select>
    </label>
  </div>
}

view RowsForm(id: Str, model: Str) {
  var text = ""

  fn add() {
    if try_or_tell(() => quote_store.save_rows(id, model, @text)) { @text = "" }
  }

  <form class="rows" on.submit={add()}>
    <label>
      "Numbers to add"
      <textarea placeholder="One to a row, as in 3 x 41-2207" value={edit @text}></textarea>
    </label>
    <button disabled={unicode.trim(@text).is_empty()}><Icon name={icons.plus}/>"Add"</button>
  </form>
}

view Sheet(id: Str, quote: Quote, model: Str) {
  live guide = Guide(store.catalog, model)
  live sum = tally(@guide, quote.lines)
  live updates = @sum.left_off.filter_map(tallied => {
    if tallied.supply is :out_of_date(way) { Pick { line: tallied.line, way } } else { none }
  })

  <div class="sheet">
    <QuoteSlip guide={@guide} name={quote.name} tally={@sum}/>
    <section class="stack" tabindex="-1">
      <h2>{quote.lines.size.with_noun("line", "lines")}</h2>
      if not @updates.is_empty() {
        <div class="alert warning row updates screen-only">
          <span>
            "{@updates.size.with_noun("line is", "lines are")} out of date, and left off the order."
          </span>
          <button class="end" on.click={revise(id, :pick(@updates, model))}>"Update all"</button>
        </div>
      }
      if quote.lines.is_empty() {
        <p class="empty screen-only">
          "Type or paste numbers above, or press Add to quote on a part's screen."
        </p>
      }
      <ol class="lines">
        for tallied in @sum.lines key tallied.line.id {
          <QuoteLine guide={@guide} tallied={tallied} on.revise={revise(id, value)}/>
        }
      </ol>
    </section>
  </div>
}
