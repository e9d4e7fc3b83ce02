// How a quote's line stands against today's catalog. Nothing here changes the line, so it comes
// back by itself when its list is offered again.
import ./guide { Guide }
import ./links { PartNumber, Quantity }
import ./order { Lines, Order, answer, count_in }
import ./quote { Line }
import ./search { exact_part }
import ./ways { all_orders }

pub type Supply =
  | on_order(Order)
  | out_of_date(best: Order)
  | no_machine
  | unknown
  | no_answer(PartNumber)
  | too_large

pub fn supply(guide: Guide, line: Line) -> Supply {
  // What goes on the order is exactly the line's own list, times its quantity.
  claim if result is :on_order(order) {
    has_parts_of(order, line) and exact_part(guide.catalog, line.number) is not none
  }

  // A line is on the order just while Look up offers that list for its machine.
  claim if exact_part(guide.catalog, line.number) is some(number)
      and all_orders(guide, number, line.quantity) returns ways {
    (result is :on_order(_))
        == (guide.catalog.models.has(guide.model) and any way in ways { has_parts_of(way, line) })
      and (if result is :on_order(order) { ways.has(order) })
      and (if result is :out_of_date(best) { ways.first() == best })
  }

  // Nobody is quoted a part that can't be bought.
  claim if result is :on_order(order) {
    every part, _ in order.lines { guide.catalog.is_on_sale(part) }
  }

  if not guide.catalog.models.has(guide.model) { return :no_machine }
  number = exact_part(guide.catalog, line.number) else return :unknown
  if line.list is some(list) {
    if way_with(guide, number, line.quantity, list) is some(order) { return :on_order(order) }

    // Its own way still stands, and only the quantity is at fault.
    if line.quantity > 1 and way_with(guide, number, 1, list) is not none { return :too_large }
  }

  if not guide.has_answer(number) { return :no_answer(number) }
  :out_of_date(best_way(guide, number, line.quantity) else return :too_large)
}

spec fn has_parts_of(order: Order, line: Line) -> Bool {
  line.list is some(list) and is_multiple(order.lines, list, line.quantity)
}

spec fn is_multiple(lines: Lines, list: Lines, quantity: Int) -> Bool {
  every part: Text { count_in(lines, part) == count_in(list, part) * quantity }
}

// The way that Look up shows first.
pub fn best_way(guide: Guide, number: Str, quantity: Quantity) -> Order? {
  claim if all_orders(guide, number, quantity) returns ways { result == ways.first() }

  if answer(guide, number, quantity) is :found(best) { return best }
  all_orders(guide, number, quantity).first()
}

fn way_with(guide: Guide, number: Str, quantity: Quantity, list: Lines) -> Order? {
  claim if result is some(order) {
    is_multiple(order.lines, list, quantity)
      and every part, _ in order.lines { guide.catalog.is_on_sale(part) }
  }

  claim if all_orders(guide, number, quantity) returns ways {
    match result {
      some(order) => ways.has(order)
      none => every way in ways { not is_multiple(way.lines, list, quantity) }
    }
  }

  // Finding the other ways takes a search of the whole catalog, and most lines don't need one.
  if list.any((part, _) => not guide.catalog.is_on_sale(part)) { return none }
  if answer(guide, number, quantity) is :found(best) and has_list(best.lines, list, quantity) {
    return best
  }

  all_orders(guide, number, quantity).first_where(order => has_list(order.lines, list, quantity))
}

fn has_list(lines: Lines, list: Lines, quantity: Quantity) -> Bool {
  claim result == is_multiple(lines, list, quantity)

  lines.all((part, _) => list.has(part))
    and list.all((part, each) => lines.get(part) is some(count) and i128(each) * quantity == count)
}
