import ../sample
import ./fixtures { numbers, webs }
import ./links { Item }
import ./plain
import ./rows { read_rows }

fn tally_of(rows: Str, model: Str) -> Tally {
  guide = Guide(sample.catalog(), model)
  tally(guide, read_rows(guide, rows))
}

fn told(sums: Sums) -> Text { sums.map((part, count) => "{count} {part}").join(", ") }

test "a deck rebuild has each part once, in order of first appearance" {
  deck = tally_of("3 x 41-2207\n45-0310\n120448\n2 × 90-0820", "GT-12")
  expect told(deck.parts)
    == "3 73-4410, 3 73-4419, 14 90-0820, 3 58-1152, 6 20-6204, 2 75-0312, 2 90-1030, 4 90-1031, 2 12-0451"
  expect told(deck.adapters()) == "3 73-4419, 12 90-0820"
  expect deck.total(sample.catalog()) == :complete(36_850)
}

test "two lines that need the same adapter each get their own" {
  coils = tally_of("27-3300\n27-3390\n71-9012", "GT-12")
  expect told(coils.parts) == "2 71-9000, 3 71-9012" and told(coils.adapters()) == "2 71-9012"
}

test "a sum is exact even if it doesn't fit in 64 bits" {
  bearings = tally_of("3000000000000000000 x 20-6203\n7000000000000000000 x 20-6204", "RT-5")
  expect told(bearings.parts) == "10000000000000000000 20-6204"
  expect bearings.total(sample.catalog()) == :complete(8750000000000000000000)
}

test "each quote is added up for its own machine" {
  lines = read_rows(Guide(sample.catalog(), "GT-12"), "45-0310\n12-0448")
  quotes = ["GT-12", "GT-16", "Gone", "GT-12"].map(model => Quote { name: "Deck", model, lines })
  expect tallies(sample.catalog(), quotes).map(it => it.left_off.size) == [0, 1, 2, 0]
}

test "the order is all the pieces that a search of every chain gives for the rows" (seed: Int) {
  for catalog in webs(seed, 12) {
    rows = List.filled_by(8, at => Item { part: numbers[at % 6], quantity: at % 3 + 1 })
    chains = rows.map(row => plain.best_chain(catalog, "M", row))
    guide = Guide(catalog, "M")
    found = tally(guide, read_rows(guide, rows.map(it => "{it.quantity} x {it.part}").join("\n")))
    pieces = chains.filter_map(chain => chain).flat_map(plain.pieces)
    for number in numbers {
      expect (found.parts.get(number) else 0) == pieces.count(piece => piece == number)
    }

    expect found.left_off.map(tallied => tallied.place)
      == List.filled_by(8, at => at + 1).filter(place => chains[place - 1] is none)
  }
}
