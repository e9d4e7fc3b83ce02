import ./chain { follow }
import ./fixtures { Tangle, catalog_of, link }
import ./guide { Guide }

fn family_of_a(catalog: Catalog) -> Family {
  family_of(catalog, "M", "A", follow(Guide(catalog, "M"), "A", 1))
}

test "all that lies beyond another machine's link is barred" {
  family =
    family_of_a(catalog_of("C", [link("A", :one_way("B"), only: ["N"]), link("B", :one_way("C"))]))
  expect family.nodes.map(node => "{node.item.part} {node.standing.name}")
    == ["C barred", "B barred", "A open"]
}

test "no two parts overlap, and the chosen ones are the chain's" (tangle: Tangle) {
  nodes = family_of_a(tangle.catalog()).nodes
  for at, node in nodes {
    expect nodes[..at].all(
      other => other.column != node.column or (other.row - node.row).abs() >= 1.0
    )
  }

  chosen = nodes.filter(node => node.standing == :chosen).map(node => node.item.part)
  chain = follow(Guide(tangle.catalog(), "M"), "A", 1)
  expect Set.of(chosen) == Set.of(chain?.parts() else [])
}
