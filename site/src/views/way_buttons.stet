// A button for each way to replace a number.
import ../rules/cautions { needs_fit_check }
import ../rules/conflicts { stricter_on }
import ../rules/order { Order }
import ../store
import ../wording
import ./labels { FitMark }
import ./unbroken { Unbroken }

pub view Ways(orders: [Order], shown: Order?, model: Str, on.pick: Order) {
  stricter = stricter_on(store.catalog, model)

  <div class="ways screen-only" role="group" aria-label="Ways to replace it">
    <b>"{orders.size.with_noun("way", "ways")} will do:"</b>
    for at, order in orders key at {
      <button aria-pressed={shown?.lines == order.lines} on.click={on.pick(order)}>
        <Unbroken text={wording.summary(store.catalog, order)} numbers={order.lines.keys()}/>
        if needs_fit_check(stricter, order.chain) { <FitMark/> }
      </button>
    }
  </div>
}
