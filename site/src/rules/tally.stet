// Adds a quote's lines up to one order.
import ./catalog { Catalog }
import ./guide { Guide }
import ./links { ModelCode, PartNumber }
import ./order { Lines, Total, count_in, is_priced }
import ./quote { Line, Quote }
import ./supply { Supply, supply }

// These are 128 bits wide, since each line may fill 64.
pub type Sums = Map<PartNumber, i128>

// A line as it stands today. The first has `place` 1.
pub data TalliedLine { place: Int, line: Line, supply: Supply }

// `parts` is the order, and `left_off` has the lines that aren't on it.
pub data Tally { lines: List<TalliedLine>, left_off: List<TalliedLine>, parts: Sums }

pub fn tally(guide: Guide, lines: [Line]) -> Tally {
  claim result.lines.size == lines.size and every at in 0..lines.size {
    result.lines[at]
      == TalliedLine { place: at + 1, line: lines[at], supply: supply(guide, lines[at]) }
  }

  // The order is exactly the sum of the lines that are on it, so no two share an adapter.
  claim every part: Text {
    sum_in(result.parts, part) == result.lines.sum(tallied => on_order(tallied, part))
  }

  // Each line is either on the order or named.
  claim result.left_off == result.lines.filter(tallied => tallied.supply is not :on_order(_))

  all = List.filled_by(lines.size, at => {
    TalliedLine { place: at + 1, line: lines[at], supply: supply(guide, lines[at]) }
  })

  var parts = Sums()
  for tallied in all {
    if tallied.supply is :on_order(order) { add_list(edit parts, order.lines) }
  }

  Tally { lines: all, left_off: all.filter(tallied => tallied.supply is not :on_order(_)), parts }
}

spec fn sum_in(sums: Sums, part: Str) -> Int { sums.get(part) else 0 }

spec fn on_order(tallied: TalliedLine, part: Str) -> Int {
  if tallied.supply is :on_order(order) { count_in(order.lines, part) } else { 0 }
}

fn add_list(edit sums: Sums, list: Lines) {
  claim every part: Text {
    sum_in(sums, part) == sum_in(old sums, part) + count_in(list, part)
  }

  for part, count in list { sums.get_or_insert(part, 0) += count }
}

pub fn Tally.total(self, catalog: Catalog) -> Total {
  claim (result is :complete(_))
    == (@left_off.is_empty() and every part, _ in @parts { is_priced(catalog, part) })

  var total: Total = if @left_off.is_empty() { :complete(0) } else { :incomplete(0) }
  for part, quantity in @parts { total.add(catalog, part, quantity) }
  total
}

// How many of each part are on the order as adapters.
pub fn Tally.adapters(self) -> Sums {
  var sums = Sums()
  for tallied in @lines {
    :on_order(order) = tallied.supply else continue
    for part, count in order.chain.adapters() { sums.get_or_insert(part, 0) += count }
  }

  sums
}

// The quotes for one machine share its search.
pub fn tallies(catalog: Catalog, quotes: [Quote]) -> List<Tally> {
  claim result.size == quotes.size and every at in 0..quotes.size {
    identical(result[at], tally(Guide(catalog, quotes[at].model), quotes[at].lines))
  }

  var guides = Map<ModelCode, Guide>(), found = List<Tally>()
  for done, quote in quotes {
    invariant every model, guide in guides { identical(guide, Guide(catalog, model)) }
    invariant found.size == done and every at in 0..done {
      identical(found[at], tally(Guide(catalog, quotes[at].model), quotes[at].lines))
    }

    if not guides.has(quote.model) { guides[quote.model] = Guide(catalog, quote.model) }
    found.push(tally(guides[quote.model], quote.lines))
  }

  found
}

// The lines of one quote that are on its order today and wouldn't be, as they'd stand afterward.
pub fn taken_off(today: Tally, afterward: Tally) -> List<TalliedLine> {
  require today.lines.size == afterward.lines.size
  claim every tallied: TalliedLine {
    result.has(tallied) == any at in 0..today.lines.size {
      afterward.lines[at] == tallied
        and today.lines[at].supply is :on_order(_)
        and tallied.supply is not :on_order(_)
    }
  }

  var found = List<TalliedLine>()
  for at, tallied in afterward.lines {
    if today.lines[at].supply is :on_order(_) and tallied.supply is not :on_order(_) {
      found.push(tallied)
    }
  }

  found
}
