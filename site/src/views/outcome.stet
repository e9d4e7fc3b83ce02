// What a number comes to on one machine: an order with its chain, or the reason that there's none.
import ../rules/guide { Guide }
import ../rules/links { Quantity }
import ../rules/order { Order }
import ../rules/ways { all_orders }
import ../store
import ../wording
import ./chain_view { ChainView }
import ./dead_end { DeadEnd }
import ./family_map { FamilyMap }
import ./order_slip { OrderSlip }
import ./way_buttons { Ways }

pub view Outcome(number: Str, model: Str, quantity: Quantity) {
  // The id of the first link of the way that the person has picked.
  var via: Int? = none

  live guide = Guide(store.catalog, model)
  live orders = all_orders(@guide, number, quantity)
  live shown = @orders.get(@orders.find_where(order => order.chain.link?.id == @via) else 0)

  if not store.catalog.numbers_on(model).has(number) {
    <p class="alert warning">{wording.unlisted(number, model)}</p>
  }
  if @shown is some(order) {
    if @orders.size > 1 {
      <Ways orders={@orders} shown={order} model={model} on.pick={@via = value.chain.link?.id}/>
    }
    <Found order={order} model={model}/>
  } else if @guide.has_answer(number) {
    <p class="alert warning">"There is a replacement, but it's too large to list exactly."</p>
  } else {
    <DeadEnd guide={@guide} number={number}/>
  }
  <FamilyMap number={number} model={model} chain={@shown?.chain}/>
}

view Found(order: Order, model: Str) {
  for warning in wording.cautions(store.catalog, order, model) {
    <p class="alert warning">{warning}</p>
  }
  <div class="answer">
    <OrderSlip order={order} model={model}/>
    <section class="stack">
      if order.chain.link is none {
        <h2>"This number is still on sale"</h2>
      } else {
        <h2>"The chain that leads there"</h2>
      }
      <ChainView chain={order.chain} model={model}/>
    </section>
  </div>
}
