import calls { CallError }
import ./frame { Frame }
import ./quote_store
import ./screens/discontinue
import ./screens/home
import ./screens/links
import ./screens/machines
import ./screens/part
import ./screens/parts
import ./screens/prices
import ./screens/quote
import ./screens/quotes
import ./store
import ./undo
import ./views/order_slip { BrowserPrinter, Printer }

with Printer = BrowserPrinter {}

// No screen saves anything by itself, so each change passes the rules in `changed` or
// `changed_book`, is an Undo or a Redo, or replaces quotes that can't be read.
claim never uses Storage.set except [
  store.apply,
  undo.step_back,
  undo.step_forward,
  quote_store.apply,
  quote_store.replace_unreadable,
]

view Missing(error: CallError) at else in Frame {
  <title>"Not found · Successor"</title>
  <div class="empty">
    <h1>{error.message}</h1>
    <a href="/">"Look up a number"</a>
  </div>
}
