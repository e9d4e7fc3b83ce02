// The ways to replace a number that a customer can choose between.
import ./chain { grow_from, max_chain_size }
import ./guide { Guide, usable_steps }
import ./links { Quantity }
import ./order { Order, is_right, order_for }

// An order for each link from the number that leads to one without coming back to the number.
pub fn orders_by_link(guide: Guide, number: Str, quantity: Quantity) -> List<Order> {
  claim every order in result { is_right(guide, number, quantity, order) }

  // The guide's own routes won't do, since a part's shortest may lead back through the number.
  detour = Guide(guide.catalog, guide.model, avoided: number)
  var orders = List<Order>()
  for step in usable_steps(guide.catalog, guide.model) {
    if step.source != number or not step.items.all(item => detour.has_answer(item.part)) {
      continue
    }

    var room = max_chain_size
    chain = grow_from(detour, step, quantity, edit room) catch _ { continue }
    orders.push(order_for(chain) catch _ { continue })
  }

  orders
}
