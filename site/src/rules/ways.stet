// The ways to replace a number that a customer can choose between.
import ./catalog { Catalog }
import ./chain { Chain, grow_from, max_chain_size, no_answer_is_missed }
import ./guide { Guide, is_usable, usable_steps }
import ./links { Quantity, Step }
import ./order { Order, answer, ends_on_sale, is_right, order_for }
import ./promises { is_sound, never_returns, no_run_goes_round }
import ./sizes { can_be_listed, entries_of, pieces_of }

// What the customer is offered: the catalog's own answer first, and then each different list that
// another link leads to.
pub fn all_orders(guide: Guide, number: Str, quantity: Quantity) -> List<Order> {
  claim every order in result { is_right(guide, number, quantity, order) }
  claim every order in result { is_on_sale(guide.catalog, order) }
  claim if answer(guide, number, quantity) is :found(best) { result.first() == best }
  claim have_different_lists(result)
  claim has_every_list(result, orders_by_link(guide, number, quantity))
  claim terminates

  others = one_for_each_list(orders_by_link(guide, number, quantity))
  :found(best) = answer(guide, number, quantity) else return others
  led_by(best, others)
}

fn led_by(best: Order, others: [Order]) -> List<Order> {
  proved require have_different_lists(others)
  claim result.first() == best and every order in result { order == best or others.has(order) }
  claim have_different_lists(result) and has_every_list(result, others)

  var orders = [best].list()
  for done, order in others {
    invariant orders.first() == best and have_different_lists(orders)
    invariant every kept in orders { kept == best or others[..done].has(kept) }

    if order.lines != best.lines { orders.push(order) }
  }

  orders
}

spec fn is_on_sale(catalog: Catalog, order: Order) -> Bool {
  every part, _ in order.lines { catalog.is_on_sale(part) }
}

spec fn have_different_lists(orders: [Order]) -> Bool {
  every later in 0..orders.size {
    every earlier in 0..later { orders[earlier].lines != orders[later].lines }
  }
}

spec fn has_every_list(offered: [Order], orders: [Order]) -> Bool {
  every order in orders {
    any other in offered { other.lines == order.lines }
  }
}

// Of the orders that have the same list, keeps the one with the shortest chain, and then the first.
fn one_for_each_list(orders: [Order]) -> List<Order> {
  claim every order in result { orders.has(order) }
  claim have_different_lists(result) and has_every_list(result, orders)

  var kept = List<Order>()
  for done, order in orders {
    invariant have_different_lists(kept) and has_every_list(kept, orders[..done])

    match kept.find_where(other => other.lines == order.lines) {
      none => kept.push(order)
      some(at) => if order.chain.depth() < kept[at].chain.depth() { kept[at] = order }
    }
  }

  kept
}

// An order for each link from the number that leads to one without coming back to the number.
fn orders_by_link(guide: Guide, number: Str, quantity: Quantity) -> List<Order> {
  claim every order in result { is_right(guide, number, quantity, order) }
  claim every order in result { is_on_sale(guide.catalog, order) }
  claim every step: Step {
    if is_open(Guide(guide.catalog, guide.model, avoided: number), step, quantity) {
      any order in result { order.chain.link == step.link }
    }
  }

  // The guide's own routes won't do, since a part's shortest may lead back through the number.
  detour = Guide(guide.catalog, guide.model, avoided: number)
  var orders = List<Order>()
  steps = usable_steps(guide.catalog, guide.model)
  for done, step in steps {
    invariant every earlier in steps[..done] {
      if is_open(detour, earlier, quantity) {
        any order in orders { order.chain.link == earlier.link }
      }
    }

    if step.source != number or not step.items.all(item => detour.has_answer(item.part)) {
      continue
    }

    var room = max_chain_size - 1  // The number itself is the first entry.
    chain = grow_from(detour, step, quantity, edit room) catch _ { continue }
    proof ends_on_sale(guide.catalog, guide.model, chain)
    proof no_run_goes_round(guide.catalog, guide.model, chain)
    orders.push(order_for(chain) catch _ { continue })
  }

  orders
}

// The step leads from the number that the detour avoids to an order that's small enough to list.
spec fn is_open(detour: Guide, step: Step, quantity: Int) -> Bool {
  is_usable(detour.catalog, detour.model, step)
    and detour.avoided == step.source
    and (every item in step.items { detour.has_answer(item.part) })
    and is_small(detour, step, quantity)
}

spec fn is_small(detour: Guide, step: Step, quantity: Int) -> Bool {
  can_be_listed(1 + entries_of(detour, step.items), pieces_of(detour, step.items, quantity))
}

// No link is passed over while some chain by it would serve the customer without coming back to the
// number. That link gets an order, and that order's list is among those that are offered.
pub proof fn no_way_is_missed(guide: Guide, chain: Chain, step: Step) {
  require is_sound(guide.catalog, guide.model, chain) and never_returns(chain)
  require chain.link == step.link and step.link.steps().has(step) and step.source == chain.part
  require is_small(Guide(guide.catalog, guide.model, avoided: chain.part), step, chain.quantity)
  claim if orders_by_link(guide, chain.part, chain.quantity) returns ways
      and all_orders(guide, chain.part, chain.quantity) returns offered {
    (any way in ways { way.chain.link == chain.link }) and has_every_list(offered, ways)
  }

  detour = Guide(guide.catalog, guide.model, avoided: chain.part)
  prove every i in 0..chain.next.size { detour.has_answer(chain.next[i].part) } by {
    no_answer_is_missed(detour, chain.next[i])
  }

  prove is_open(detour, step, chain.quantity)
}
