import ./rules/fixtures { numbers, webs }
import ./rules/guide { Guide }
import ./rules/plain
import ./rules/ways { all_orders }

test "each list has just the warnings that a plain reading of its chain gives" (seed: Int) {
  for catalog in webs(seed, 40) {
    for number in numbers {
      for order in all_orders(Guide(catalog, "M"), number, 2) {
        warnings = order_text(catalog, order, "M")
          .lines()
          .filter(line => line.ends_with("Check that it fits.") and line != unlisted(number, "M"))
        expect warnings.sorted().join("\n") == plain.warnings(catalog, "M", order.chain).join("\n")
      }
    }
  }
}
