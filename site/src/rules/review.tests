import ./fixtures { Tangle, catalog_of, link, numbers, webs }
import ./impact { losses, without }
import ./plain

fn reviewed(catalog: Catalog, batch: [Text]) -> List<Review> {
  after = without(catalog, batch)
  reviews(catalog, after, losses(catalog, after))
}

fn written(machine: Review) -> Text {
  "{machine.model}: {machine.forecasts.map(forecast => "{forecast.number} {forecast.fate.name}").join(", ")}"
}

test "a machine with another way is rerouted, and one without comes first" {
  catalog = catalog_of("AC", [link("A", :one_way("C"), only: ["M"])])
  expect reviewed(catalog, ["A"]).map(written) == ["N: A lost, B unanswered", "M: A rerouted"]
}

test "a successor that loses its answer is listed for the machines that it fits" {
  found = reviewed(catalog_of("AC", [link("A", :one_way("C"), only: ["M"])]), ["C"])
  expect found.map(written) == ["M: A kept", "N: A kept, B unanswered"]
  expect found[0].lost_successors == ["C"] and found[1].lost_successors.is_empty()
}

test "a part that's only reached by a link that's ruled out is no successor" {
  catalog = catalog_of("C", [link("A", :both_ways("C")), link("C", :one_way("A"), only: ["M"])])
  expect reviewed(catalog, ["C"]).map(it => "{it.model}: {it.lost_successors.join(" ")}")
    == ["N: C", "M: "]
}

test "the preview is what a search of every chain finds, before and after" (tangle: Tangle) {
  expect_plain_reviews(tangle.catalog())
}

test "the preview is what a search of every chain finds, among runs of swaps" (seed: Int) {
  for catalog in webs(seed, 10) { expect_plain_reviews(catalog) }
}

fn expect_plain_reviews(before: Catalog) {
  on_sale = numbers.filter(number => before.is_on_sale(number))
  for count in 0..=on_sale.size {
    after = catalog_of(on_sale[count..].join(""), before.links)
    found = reviewed(before, on_sale[..count])
    expect found.map(machine => machine.model).sorted() == ["M", "N"]
    for machine in found { expect_plain_review(before, after, machine) }
  }
}

fn expect_plain_review(before: Catalog, after: Catalog, machine: Review) {
  (manual, fitted) = (before.models[machine.model].manual, plain.fitted(before, machine.model))
  var fates = List<Fate>(), lost_successors = List<Text>()
  for number in numbers {
    was = plain.best_list(before, machine.model, number)
    will_be = plain.best_list(after, machine.model, number)
    fate: Fate = match (was, will_be) {
      (none, _) => :unanswered
      (_, none) => :lost
      else => if was == will_be { :kept } else { :rerouted }
    }

    if manual.has(number) {
      fates.push(fate)
    } else if fate == :lost and fitted.has(number) {
      lost_successors.push(number)
    }
  }

  expect machine.forecasts.map(forecast => forecast.fate) == fates
  expect machine.lost_successors == lost_successors
  expect before.numbers_on(machine.model) == fitted
}
