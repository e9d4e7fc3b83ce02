import ./changes { changed }
import ./fixtures { catalog_of, item, link, lost }

// C and D each replace A.
fn two_ways() -> Catalog {
  catalog_of("BCDE", [link("A", :one_way("C")), link("A", :one_way("D"))])
}

test "two parts that can each go alone strand machines when they go together" {
  expect lost(two_ways(), ["C"]).is_empty() and lost(two_ways(), ["D"]).is_empty()
  expect lost(two_ways(), ["C", "D"]) == ["M A", "N A"]
}

test "losing an adapter strands only the machines that have no other way" {
  catalog = catalog_of("BCDE", [
    link("A", :adapted("C", item(1, "D"))),
    link("A", :one_way("E"), only: ["N"]),
  ])
  expect lost(catalog, ["D"]) == ["M A"]
}

test "a machine loses only what's in its manual and had an answer" {
  expect lost(catalog_of("B", []), ["B"]) == ["N B"]
}

test "a batch is refused until every one of its losses has been shown" {
  (on_m, on_n) = (Loss { model: "M", number: "A" }, Loss { model: "N", number: "A" })
  expect changed(two_ways(), :discontinue(["C", "D"], [on_m])) fails _
  catalog = changed(two_ways(), :discontinue(["C", "D"], [on_m, on_n]))
  expect not catalog.is_on_sale("D") and catalog.is_on_sale("E")
}
