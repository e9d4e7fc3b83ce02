// Small catalogs for the tests of the rules.
import random
import ./catalog { Catalog, Model, Part }
import ./impact { losses, without }
import ./links { Item, Link, Replacement, Scope }

pub const numbers: List<Text> = ["A", "B", "C", "D", "E", "F"]

pub fn link(original: Str, replacement: Replacement, only: List<Text>? = none) -> Link {
  Link {
    id: 0,
    original,
    replacement,
    scope: if only is some(models) { :only(models) } else { :all_models },
  }
}

pub fn item(quantity: Int, part: Str) -> Item { Item { part, quantity } }

// Has the parts A to F, which cost a dollar each. Machine M's manual lists A, and N's lists A and
// B.
pub fn catalog_of(on_sale: Str, links: [Link]) -> Catalog {
  var made = Catalog.empty()
  for number in numbers {
    made.parts[number] = Part {
      name: "Part {number}",
      cents: 100,
      is_on_sale: on_sale.contains(number),
    }
  }

  made.models["M"] = Model { name: "Mower", manual: ["A"] }
  made.models["N"] = Model { name: "Newer mower", manual: ["A", "B"] }
  for at, given in links { made.links.push(Link { ..given, id: at + 1 }) }
  made
}

// A generated catalog. It has few parts, so that its links often meet and go round in circles.
pub data Tangle { on_sale: List<Pick>, links: List<Knot> }
  where on_sale.size <= 3 and links.size <= 9

pub type Pick = Int where 0 <= it < 6
pub type Few = Int where 1 <= it <= 5
pub type Shape = one_way | both_ways | set | lone_set | adapted
pub type Reach = everywhere | only_m | only_n
pub data Knot { from: Pick, to: Pick, extra: Pick, count: Few, shape: Shape, reach: Reach }

pub fn Knot.link(self) -> Link {
  (to, extra) = (numbers[@to], item(@count, numbers[@extra]))
  replacement: Replacement = match @shape {
    :one_way => :one_way(to)
    :both_ways => :both_ways(to)
    :set => :set([item(2, to), extra])
    :lone_set => :set([item(@count, numbers[@to])])
    :adapted => :adapted(to, extra)
  }

  scope: Scope = match @reach {
    :everywhere => :all_models
    :only_m => :only(["M"])
    :only_n => :only(["N"])
  }

  Link { id: 0, original: numbers[@from], replacement, scope }
}

pub fn Tangle.catalog(self) -> Catalog {
  catalog_of(@on_sale.map(pick => numbers[pick]).join(""), @links.map(knot => knot.link()))
}

// A Tangle seldom has a long run of swaps beside a stricter link. These catalogs have many, and a
// seed always gives the same ones. Each link is one that a form would accept.
pub fn webs(seed: Int, count: Int) -> List<Catalog> {
  var rng = random.new(seed)
  List.filled_by(count, _ => {
    links = List.filled_by(4 + rng.below(6), _ => {
      var names = copy numbers
      rng.shuffle(edit names)
      (to, extra) = (names[1], item(1 + rng.below(2), names[2]))
      replacement: Replacement = match rng.below(9) {
        0..=2 => :one_way(to)
        3 | 4 => :both_ways(to)
        5 => :set([item(extra.quantity, to)])
        6 => :set([item(1, to), extra])
        else => :adapted(to, extra)
      }

      is_for_all = rng.below(6) > 0
      if is_for_all {
        link(names[0], replacement)
      } else {
        link(names[0], replacement, only: ["N"])
      }
    })

    catalog_of(numbers.filter(_ => rng.below(5) < 2).join(""), links)
  })
}

// What discontinuing the batch would cost, as in "M A".
pub fn lost(catalog: Catalog, batch: [Text]) -> List<Text> {
  losses(catalog, without(catalog, batch)).map(loss => "{loss.model} {loss.number}")
}
