// Sparing a batch's needed parts should take about as long as its preview, on a large catalog. This
// is a script since a test's clock is simulated.
import /site/src/rules/catalog { Catalog, Model, Part }
import /site/src/rules/impact { losses, without }
import /site/src/rules/links { Item, Link, Replacement }
import /site/src/rules/review { reviews }
import /site/src/rules/sparing { harmless_share }

// This leaves room for a busy machine.
const most_previews = 3

// `firsts` has the first number in each manual, and `spared` is how many of the batch are needed.
data Shape { name: Text, links: List<(Int, Replacement)>, firsts: List<Int>, spared: Int }

fn one_way(to: Int) -> Replacement { :one_way("{to}") }

// These vary how many parts are needed, by which machines, and how many numbers lead to each.
fn shapes() -> List<Shape> {
  // Each of the first 400 numbers leads by three links to a part of its own.
  chains = List.filled_by(1200, at => (at, one_way(at + 400)))
  second_ways = List.filled_by(100, at => (at * 2, one_way(1600 + at)))
  line = List.filled_by(999, at => (at, one_way(at + 1)))
  web = List.filled_by(999, at => (at, Replacement.both_ways("{at + 1}")))
  exits = List.filled_by(200, at => (at * 5 + 4, one_way(1200 + at)))
  funnel = List.filled_by(999, at => (at, one_way(999)))
  kit = Replacement.set(List.filled_by(197, at => Item { part: "{1200 + at}" }))
  last_only = List.filled(24, 1800) + [0]
  (staggered, alike) = (List.filled_by(25, at => at * 8 + 3), List.filled(25, 0))
  [
    Shape { name: "nearly all needed", links: chains, firsts: staggered, spared: 197 },
    Shape {
      name: "by one machine",
      links: chains,
      firsts: List.filled(24, 200) + [3],
      spared: 197,
    },
    Shape { name: "hardly any", links: chains, firsts: List.filled(25, 197), spared: 3 },
    Shape { name: "every other", links: chains + second_ways, firsts: alike, spared: 100 },
    Shape { name: "a line", links: line + exits, firsts: List.filled(25, 800), spared: 1 },
    Shape { name: "a web", links: web + exits, firsts: staggered, spared: 1 },
    Shape { name: "one kit", links: funnel + [(999, kit)], firsts: last_only, spared: 197 },
  ]
}

// It has 2,000 parts, of which those from 1200 up are on sale, and 25 manuals of 200 numbers.
fn Shape.catalog(self) -> Catalog {
  var made = Catalog.empty()
  for at in 0..2000 {
    made.parts["{at}"] = Part { name: "Part", is_on_sale: at >= 1200 }
  }

  for id, (from, replacement) in @links {
    made.links.push(Link { id, original: "{from}", replacement })
  }

  for at, first in @firsts {
    made.models["M{at}"] = Model { name: "Mower", manual: numbers_from(first) }
  }

  made
}

fn numbers_from(first: Int) -> List<Text> { List.filled_by(200, at => "{first + at}") }

fn time_preview(catalog: Catalog, batch: [Text], is_stranding: Bool) -> Duration {
  started = Clock.monotonic()
  after = without(catalog, batch)
  machines = reviews(catalog, after, losses(catalog, after))
  if machines.any(it => it.count(:lost) > 0) != is_stranding { panic("the preview is wrong") }
  Clock.monotonic() - started
}

fn is_quick(shape: Shape) -> Bool {
  (catalog, batch) = (shape.catalog(), numbers_from(1200))
  started = Clock.monotonic()
  going = harmless_share(catalog, batch)
  (spare, spared) = (Clock.monotonic() - started, batch.size - going.size)

  // What's left is previewed next, which is the slower of the two if it makes the chains long.
  preview = max(time_preview(catalog, batch, true), time_preview(catalog, going, false))
  Console.print("{shape.name}: previewed in {preview}, and spared {spared} in {spare}")
  spared == shape.spared and spare <= preview * most_previews
}

fn main() -> u8 {
  // A second try tells a slow search from a pause of the machine.
  if shapes().count(shape => not (is_quick(shape) or is_quick(shape))) == 0 { 0 } else { 1 }
}
