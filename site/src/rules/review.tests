import ./fixtures { catalog_of, link }
import ./impact { losses, without }

fn reviewed(catalog: Catalog, batch: [Text]) -> List<Review> {
  after = without(catalog, batch)
  reviews(catalog, after, losses(catalog, after))
}

fn written(machine: Review) -> Text {
  "{machine.model}: {machine.entries.map(entry => "{entry.number} {entry.fate.name}").join(", ")}"
}

test "a machine with another way is rerouted, and one without comes first" {
  catalog = catalog_of("AC", [link("A", :one_way("C"), only: ["M"])])
  expect reviewed(catalog, ["A"]).map(written) == ["N: A lost, B unanswered", "M: A rerouted"]
}

test "a successor that loses its answer is listed for the machines that it fits" {
  found = reviewed(catalog_of("AC", [link("A", :one_way("C"), only: ["M"])]), ["C"])
  expect found.map(written) == ["M: A kept", "N: A kept, B unanswered"]
  expect found[0].lost_successors == ["C"] and found[1].lost_successors.is_empty()
}

test "a part that's only reached by a link that's ruled out is no successor" {
  catalog = catalog_of("C", [link("A", :both_ways("C")), link("C", :one_way("A"), only: ["M"])])
  expect reviewed(catalog, ["C"]).map(it => "{it.model}: {it.lost_successors.join(" ")}")
    == ["N: C", "M: "]
}
