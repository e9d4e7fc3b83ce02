// The ways to replace a number that a customer can choose between.
import ./chain { grow_from, max_chain_size }
import ./guide { Guide, usable_steps }
import ./links { Quantity }
import ./order { Order, answer, is_right, order_for }

// What the customer is offered: the catalog's own answer first, and then each different list that
// another link leads to.
pub fn all_orders(guide: Guide, number: Str, quantity: Quantity) -> List<Order> {
  others = one_for_each_list(orders_by_link(guide, number, quantity))
  :found(best) = answer(guide, number, quantity) else return others
  [best] + others.filter(order => order.lines != best.lines)
}

// Of the orders that have the same list, keeps the one with the shortest chain, and then the first.
fn one_for_each_list(orders: [Order]) -> List<Order> {
  var kept = List<Order>()
  for order in orders {
    match kept.find_where(other => other.lines == order.lines) {
      none => kept.push(order)
      some(at) => if order.chain.depth() < kept[at].chain.depth() { kept[at] = order }
    }
  }

  kept
}

// An order for each link from the number that leads to one without coming back to the number.
fn orders_by_link(guide: Guide, number: Str, quantity: Quantity) -> List<Order> {
  claim every order in result { is_right(guide, number, quantity, order) }

  // The guide's own routes won't do, since a part's shortest may lead back through the number.
  detour = Guide(guide.catalog, guide.model, avoided: number)
  var orders = List<Order>()
  for step in usable_steps(guide.catalog, guide.model) {
    if step.source != number or not step.items.all(item => detour.has_answer(item.part)) {
      continue
    }

    var room = max_chain_size - 1  // The number itself is the first entry.
    chain = grow_from(detour, step, quantity, edit room) catch _ { continue }
    orders.push(order_for(chain) catch _ { continue })
  }

  orders
}
