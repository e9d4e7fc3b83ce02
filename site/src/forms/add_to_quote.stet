// Puts the order that a part's screen shows into a quote for that machine, or a new one.
import page
import widgets/dialog
import ../quote_store
import ../rules/order { Order }
import ../rules/quote { Line, Quote, line_for }
import ../views/one_line { OrderSummary }
import ../wording

pub view AddToQuote(order: Order, model: Str, on.close) {
  live quotes = quote_store.book.filter((_, quote) => quote.model == model)
  live wanted = wording.amount(order.chain.part, order.chain.quantity)

  // The id of a quote, which is the newest to begin with, or none for a new one.
  var chosen: Text? = @quotes.keys().last()
  var name = ""
  var problem = ""

  fn add() {
    lines: List<Line> = [line_for(order)]
    if @chosen is some(id) {
      done = "Added {@wanted} to {@quotes.get(id)?.name else "the quote"}"
      quote_store.apply(id, :revise(:add(lines, model)), done: done)
    } else {
      quote = Quote { name: @name.trim(), model, lines }
      quote_store.apply(page.uuid(), :create(quote), done: "Added {@wanted} to {quote.name}")
    }

    on.close()
  }

  <dialog.AlertDialog aria-label="Add to a quote" on.close={on.close()}>
    <form on.submit={add() catch refusal { @problem = refusal.message }} on.input={@problem = ""}>
      <h2>"Add {@wanted} to a quote"</h2>
      <p><OrderSummary order={order} model={model}/></p>
      <label>
        "Quote for the {model}"
        <select value={edit @chosen}>
          for id, quote in @quotes { <option value={id}>{quote.name}</option> }
          <option value="">"A new quote"</option>
        </select>
      </label>
      if @chosen is none {
        <label>"Name" <input required autofocus value={edit @name}/></label>
      }
      if not @problem.is_empty() { <p class="alert danger" role="alert">{@problem}</p> }
      <footer>
        <button type="button" on.click={on.close()}>"Cancel"</button>
        <button class="primary">"Add"</button>
      </footer>
    </form>
  </dialog.AlertDialog>
}
