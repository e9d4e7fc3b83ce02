// A button for each way to replace a number.
import ../rules/conflicts { stricter_on }
import ../rules/order { Order }
import ../rules/short_answer { short_order }
import ../store
import ./one_line { OneLine }

pub view Ways(orders: [Order], shown: Order?, model: Str, on.pick: Order) {
  stricter = stricter_on(store.catalog, model)

  <div class="ways screen-only" role="group" aria-label="Ways to replace it">
    <b>"{orders.size.with_noun("way", "ways")} will do:"</b>
    for at, order in orders key at {
      <button aria-pressed={shown?.lines == order.lines} on.click={on.pick(order)}>
        <OneLine answer={short_order(stricter, order)} catalog={store.catalog}/>
      </button>
    }
  </div>
}
