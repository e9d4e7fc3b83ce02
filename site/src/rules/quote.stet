// A repair that's quoted for one machine. It holds no prices or chains, since those are today's.
import json { Json }
import ./links { ModelCode, Quantity }
import ./order { Lines, Order }

// `number` is as it was typed if it named no part. `list` is what the line was given for one of
// that number, or none if there was nothing to give.
pub data Line is Json { key id: Int = 0, number: Text, quantity: Quantity, list: Lines? }

pub data Quote is Json { name: Text, model: ModelCode, lines: List<Line> = [] }

// What the order comes to for one of its number.
pub fn list_for_one(order: Order) -> Lines {
  var list = Lines()
  for part, count in order.lines { list[part] = count / order.chain.quantity }
  list
}

pub fn line_for(order: Order) -> Line {
  Line { number: order.chain.part, quantity: order.chain.quantity, list: list_for_one(order) }
}
