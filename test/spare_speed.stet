// Sparing a batch's needed parts should take about as long as its preview, on a large catalog. This
// is a script since a test's clock is simulated.
import /site/src/rules/catalog { Catalog, Model, Part }
import /site/src/rules/impact { harmless_share, losses, without }
import /site/src/rules/links { Link, Replacement }
import /site/src/rules/review { reviews }

// This leaves room for a busy machine.
const most_previews = 3

// `spared` is how many of the batch are needed. `first_listed` is the first number in each manual.
data Shape { name: Text, links: List<(Int, Replacement)>, first_listed: List<Int>, spared: Int }

fn one_way(to: Int) -> Replacement { :one_way("{to}") }

fn shapes() -> List<Shape> {
  // Each of the first 400 numbers leads by three links to a part of its own.
  short_chains = List.filled_by(1200, at => (at, one_way(at + 400)))
  [
    Shape {
      name: "short chains",
      links: short_chains,
      first_listed: List.filled_by(25, at => at * 8 + 3),
      spared: 197,
    },
  ]
}

// It has 2,000 parts, of which those from 1200 up are on sale, and 25 manuals of 200 numbers.
fn Shape.catalog(self) -> Catalog {
  var made = Catalog.empty()
  for at in 0..2000 {
    made.parts["{at}"] = Part { name: "Part", is_on_sale: at >= 1200 }
  }

  for id, (from, replacement) in @links {
    made.links.push(Link { id, original: "{from}", replacement })
  }

  for at, first in @first_listed {
    made.models["M{at}"] = Model { name: "Mower", manual: numbers_from(first) }
  }

  made
}

fn numbers_from(first: Int) -> List<Text> { List.filled_by(200, at => "{first + at}") }

fn is_quick(shape: Shape) -> Bool {
  (catalog, batch) = (shape.catalog(), numbers_from(1200))
  started = Clock.monotonic()
  after = without(catalog, batch)
  stranded = reviews(catalog, after, losses(catalog, after)).count(it => it.count(:lost) > 0)
  previewed = Clock.monotonic()
  spared = batch.size - harmless_share(catalog, batch).size
  (preview, spare) = (previewed - started, Clock.monotonic() - previewed)
  Console.print(
    "{shape.name}: found {stranded} stranded in {preview}, and spared {spared} in {spare}"
  )
  spared == shape.spared and spare <= preview * most_previews
}

fn main() -> u8 {
  if shapes().count(shape => not is_quick(shape)) == 0 { 0 } else { 1 }
}
