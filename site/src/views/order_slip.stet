// The list to order, with its total.
import ../rules/order { Order, line_cents }
import ../store
import ../wording { money }

pub view OrderSlip(order: Order, model: Str) {
  <aside class="slip" aria-label="What to order">
    <header>
      <h2>"What to order"</h2>
      <p class="muted">
        "For {order.chain.quantity.with_commas()} × {order.chain.part} on the {model}"
      </p>
    </header>
    <ul>
      for number, quantity in order.lines {
        part = store.catalog.parts.get(number) else continue
        <li>
          <b class="part-number">"{quantity.with_commas()} × {number}"</b>
          <span class="cost">{money(line_cents(store.catalog, number, quantity))}</span>
          <small>{part.name}</small>
          if quantity > 1 { <small class="each">"{money(part.cents)} each"</small> }
        </li>
      }
    </ul>
    <p class="total"><span>"Total"</span><b>{money(order.cents(store.catalog))}</b></p>
  </aside>
}
