// The list to order, with its total, for one number or for a whole quote.
import icons { Icon }
import widgets/toasts
import ../forms/add_to_quote { AddToQuote }
import ../quote_wording
import ../rules/guide { Guide }
import ../rules/order { Order, Total, line_cents, list_total }
import ../rules/tally { Tally }
import ../store
import ../wording { price }
import ./unbroken { Unbroken }

// A test can't see the browser's print dialog, so it puts its own provider here.
pub port Printer {
  print()
}

pub data BrowserPrinter {}

pub BrowserPrinter is Printer {
  fn print(self) { Window.print() }
}

pub view OrderSlip(order: Order, model: Str) {
  var is_quoting = false

  live adapters = order.chain.adapters()

  <aside class="slip" aria-label="What to order">
    <header>
      <h2>"What to order"</h2>
      <p class="muted">
        "For {order.chain.quantity.with_commas()} × {order.chain.part} on the {model}"
      </p>
    </header>
    <ul>
      for number, quantity in order.lines {
        mark = if @adapters.has(number) { "Needed to make it fit" } else { "" }
        <SlipRow number={number} quantity={quantity} mark={mark}/>
      }
    </ul>
    <TotalRow total={list_total(store.catalog, order.lines)}/>
    <div class="row screen-only">
      <button
        class="primary"
        on.click={copy_text(wording.order_text(store.catalog, order, model), "list")}
      >
        <Icon name={icons.clipboard_list}/>"Copy the list"
      </button>
      <PrintButton/>
      <button on.click={@is_quoting = true}><Icon name={icons.receipt_text}/>"Add to quote"</button>
    </div>
  </aside>
  if @is_quoting {
    <AddToQuote order={order} model={model} on.close={@is_quoting = false}/>
  }
}

pub view QuoteSlip(guide: Guide, name: Str, tally: Tally) {
  live adapters = tally.adapters()
  live spaced = quote_wording.numbers_with_spaces(guide, tally)

  <aside class="slip" aria-label="What to order">
    <h2>"What to order"</h2>
    if tally.parts.is_empty() { <p class="muted">"There's nothing on the order."</p> }
    <ul>
      for number, quantity in tally.parts {
        mark = @adapters.get(number).map(count => wording.to_make_it_fit(count, quantity)) else ""
        <SlipRow number={number} quantity={quantity} mark={mark}/>
      }
    </ul>
    <TotalRow total={tally.total(store.catalog)}/>
    for section in quote_wording.notes(guide, tally) {
      <div class="notes">
        <h3>{section.heading}</h3>
        for at, sentence in section.sentences key at {
          <p><Unbroken text={sentence} numbers={@spaced}/></p>
        }
      </div>
    }
    <div class="row screen-only">
      <button
        class="primary"
        on.click={copy_text(quote_wording.quote_text(guide, name, tally), "quote")}
      >
        <Icon name={icons.clipboard_list}/>"Copy the quote"
      </button>
      <PrintButton/>
    </div>
  </aside>
}

view SlipRow(number: Str, quantity: i128, mark: Str) {
  part = store.catalog.parts.get(number) else return

  <li>
    <b class="part-number">
      <Unbroken text="{wording.with_commas(quantity)} × {number}" numbers={[number]}/>
    </b>
    <span class="cost">{price(line_cents(store.catalog, number, quantity))}</span>
    <small>{part.name}</small>
    if quantity > 1 and store.catalog.has_price(number) {
      <small class="each">"{price(part.cents)} each"</small>
    }
    if not mark.is_empty() { <span class="badge warning">{mark}</span> }
  </li>
}

view TotalRow(total: Total) {
  (label, sum) = wording.label_and_amount(total)

  <p class="total" class.danger={total is :incomplete(_)}><span>{label}</span><b>{sum}</b></p>
}

view PrintButton() {
  <button on.click={Printer.print()}><Icon name={icons.printer}/>"Print"</button>
}

action copy_text(text: Text, what: Text) {
  skip if running

  if await Clipboard.write(text) {
    toasts.show("Copied the {what}", kind: :success)
  } else {
    toasts.show("This browser wouldn't copy it.", kind: :error)
  }
}
