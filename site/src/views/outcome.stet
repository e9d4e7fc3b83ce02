// What a number comes to on one machine: an order with its chain, or the reason that there's none.
import ../rules/cautions { needs_fit_check }
import ../rules/conflicts { stricter_on }
import ../rules/guide { Guide }
import ../rules/links { Quantity }
import ../rules/order { Order }
import ../rules/ways { all_orders }
import ../store
import ../wording
import ./chain_view { ChainView }
import ./dead_end { DeadEnd }
import ./family_map { FamilyMap }
import ./labels { FitMark }
import ./order_slip { OrderSlip }

pub view Outcome(number: Str, model: Str, quantity: Quantity) {
  // The id of the first link of the way that the person has picked.
  var via: Int? = none

  live guide = Guide(store.catalog, model)
  live orders = all_orders(@guide, number, quantity)
  live shown = @orders.get(@orders.find_where(order => order.chain.link?.id == @via) else 0)

  if not store.catalog.numbers_on(model).has(number) {
    <p class="alert warning">{wording.unlisted(number, model)}</p>
  }
  if @shown is some(order) {
    if @orders.size > 1 {
      <Ways orders={@orders} shown={order} model={model} on.pick={@via = value}/>
    }
    <Found order={order} model={model}/>
  } else if @guide.has_answer(number) {
    <p class="alert warning">"There is a replacement, but it's too large to list exactly."</p>
  } else {
    <DeadEnd guide={@guide} number={number}/>
  }
  <FamilyMap number={number} model={model} chain={@shown?.chain}/>
}

view Ways(orders: [Order], shown: Order, model: Str, on.pick: Int?) {
  stricter = stricter_on(store.catalog, model)

  <div class="ways screen-only" role="group" aria-label="Ways to replace it">
    <b>"{orders.size} ways will do:"</b>
    for at, order in orders key at {
      link_id = order.chain.link?.id
      <button aria-pressed={link_id == shown.chain.link?.id} on.click={on.pick(link_id)}>
        {wording.summary(store.catalog, order)}
        if needs_fit_check(stricter, order.chain) { <FitMark/> }
      </button>
    }
  </div>
}

view Found(order: Order, model: Str) {
  for warning in wording.cautions(store.catalog, order, model) {
    <p class="alert warning">{warning}</p>
  }
  <div class="answer">
    <OrderSlip order={order} model={model}/>
    <section class="stack">
      if order.chain.link is none {
        <h2>"This number is still on sale"</h2>
      } else {
        <h2>"The chain that leads there"</h2>
      }
      <ChainView chain={order.chain} model={model}/>
    </section>
  </div>
}
