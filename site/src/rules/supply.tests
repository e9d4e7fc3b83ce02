import ./catalog { Catalog }
import ./fixtures { catalog_of, item, link, numbers, webs }
import ./links { Item }
import ./plain
import ./quote { line_for }

// The list is spelled a letter to a piece, as in "BBC".
fn line_of(quantity: Quantity, number: Str, pieces: Str) -> Line {
  var list = Lines()
  for letter in pieces.chars { list["{letter}"] = (list.get("{letter}") else 0) + 1 }
  Line { number, quantity, list: if pieces.is_empty() { none } else { list } }
}

fn told(catalog: Catalog, line: Line, model: Str = "M") -> Text {
  match supply(Guide(catalog, model), line) {
    :on_order(order) => order.lines.map((part, count) => "{count}{part}").join(" ")
    :out_of_date(best) => "now {best.lines.map((part, count) => "{count}{part}").join(" ")}"
    :no_machine => "no machine"
    :unknown => "unknown"
    :no_answer(_) => "no answer"
    :too_large => "too large"
  }
}

fn two_ways(on_sale: Str) -> Catalog {
  catalog_of(on_sale, [link("A", :one_way("B")), link("A", :adapted("C", item(2, "D")))])
}

test "a line keeps a list that isn't the best, however its parts are ordered" {
  expect told(two_ways("BCD"), line_of(3, "A", each("CDD", "DDC"))) == "3C 6D"
}

test "a list that's gone, differs or was never given is out of date" {
  expect told(two_ways("BC"), line_of(3, "A", "CDD")) == "now 3B"
  expect told(two_ways("BCD"), line_of(3, "A", each("CD", "C", "BB", "BC", "Z", ""))) == "now 3B"
}

test "a line that can't be supplied says why" {
  expect told(two_ways("C"), line_of(1, "A", "B")) == "no answer"
  expect told(two_ways("B"), line_of(1, "Z", "B")) == "unknown"
  expect told(two_ways("B"), line_of(1, "B", "B"), model: "Gone") == "no machine"
}

test "a number is found as Look up finds it, if a new catalog spells it another way" {
  expect told(two_ways("B"), line_of(2, "-a-", "B")) == "2B"
}

test "a line that's too large isn't out of date, even if another way would fit" {
  most = Int.max_value()
  expect told(two_ways("BCD"), line_of(most, "A", "CDD")) == "too large"
  expect told(two_ways("CD"), line_of(most, "A", "B")) == "too large"
  expect told(two_ways("BCD"), line_of(most, "A", "B")) == "{most}B"
}

test "a line from one catalog stands in the next as a search of every chain says" (seed: Int) {
  for first in webs(seed, 12) {
    var next = copy first
    _ = next.links.remove(0)
    next.parts["C"].is_on_sale = not first.is_on_sale("C")
    for number in numbers {
      offered = plain.offered_chains(next, "M", Item { part: number, quantity: 2 })
      for given in all_orders(Guide(first, "M"), number, 2) {
        expect supply(Guide(first, "M"), line_for(given)) == :on_order(given)
        same = offered.first_where(chain => plain.pieces(chain) == plain.pieces(given.chain))
        match supply(Guide(next, "M"), line_for(given)) {
          :on_order(order) => expect same == order.chain
          :out_of_date(best) => expect same is none and offered.first() == best.chain
          other => expect offered.is_empty() and other == :no_answer(number)
        }
      }
    }
  }
}
