// The list to order, with its total.
import icons { Icon }
import widgets/toasts
import ../rules/order { Order, line_cents }
import ../store
import ../wording { money }

// A test can't see the browser's print dialog, so it puts its own provider here.
pub port Printer {
  print()
}

pub data BrowserPrinter {}

pub BrowserPrinter is Printer {
  fn print(self) { Window.print() }
}

pub view OrderSlip(order: Order, model: Str) {
  live adapters = order.chain.adapters()

  <aside class="slip" aria-label="What to order">
    <header>
      <h2>"What to order"</h2>
      <p class="muted">
        "For {order.chain.quantity.with_commas()} × {order.chain.part} on the {model}"
      </p>
    </header>
    <ul>
      for number, quantity in order.lines {
        part = store.catalog.parts.get(number) else continue
        <li>
          <b class="part-number">"{quantity.with_commas()} × {number}"</b>
          <span class="cost">{money(line_cents(store.catalog, number, quantity))}</span>
          <small>{part.name}</small>
          if quantity > 1 { <small class="each">"{money(part.cents)} each"</small> }
          if @adapters.has(number) { <span class="badge warning">"Needed to make it fit"</span> }
        </li>
      }
    </ul>
    <p class="total"><span>"Total"</span><b>{money(order.cents(store.catalog))}</b></p>
    <div class="row screen-only">
      <button class="primary" on.click={copy_list(wording.order_text(store.catalog, order, model))}>
        <Icon name={icons.clipboard_list}/>"Copy the list"
      </button>
      <button on.click={Printer.print()}><Icon name={icons.printer}/>"Print"</button>
    </div>
  </aside>
}

action copy_list(text: Text) {
  skip if running

  if await Clipboard.write(text) {
    toasts.show("Copied the list", kind: :success)
  } else {
    toasts.show("This browser wouldn't copy it.", kind: :error)
  }
}
