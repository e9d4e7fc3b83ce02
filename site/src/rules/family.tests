import ./chain { follow }
import ./fixtures { Tangle, catalog_of, item, link }
import ./guide { Guide, usable_steps }

fn family_of_a(catalog: Catalog) -> Family {
  family_of(catalog, "M", "A", follow(Guide(catalog, "M"), "A", 1))
}

test "all that lies beyond another machine's link is barred" {
  family =
    family_of_a(catalog_of("C", [link("A", :one_way("B"), only: ["N"]), link("B", :one_way("C"))]))
  expect family.nodes.map(node => "{node.item.part} {node.standing.name}")
    == ["C barred", "B barred", "A open"]
}

test "a link that's ruled out is marked so, and the way on is drawn from the stricter one" {
  family = family_of_a(catalog_of("ACD", [
    link("A", :one_way("B")),
    link("A", :adapted("B", item(1, "C"))),
    link("B", :one_way("D")),
  ]))
  expect family.nodes.map(node => "{node.item.part} {node.standing.name}")
    == ["D open", "B open", "C open", "B ruled_out", "A chosen"]
  expect family.joints.filter(joint => joint.is_ruled_out).map(joint => joint.link.id) == [1]
}

test "beyond a link that's ruled out, only another machine's links are barred" {
  family = family_of_a(catalog_of("CD", [
    link("A", :one_way("B")),
    link("B", :one_way("A")),
    link("B", :one_way("C")),
    link("B", :one_way("D"), only: ["N"]),
  ]))
  expect family.nodes.map(node => "{node.item.part} {node.standing.name}")
    == ["C ruled_out", "D barred", "A ruled_out", "B ruled_out", "A open"]
}

test "a link that isn't barred or ruled out is one that the search may take" (tangle: Tangle) {
  usable = usable_steps(tangle.catalog(), "M")
  family = family_of_a(tangle.catalog())
  for joint in family.joints {
    from = family.nodes.first_where(
      node => node.column == joint.column and node.row == joint.from_row
    ) else panic("a link starts at a part")
    expect joint.standing is :barred | :ruled_out
      or usable.any(step => step.link == joint.link and step.source == from.item.part)
  }
}

test "no two parts overlap, and the chosen ones are the chain's" (tangle: Tangle) {
  nodes = family_of_a(tangle.catalog()).nodes
  for at, node in nodes {
    expect nodes[..at].all(
      other => other.column != node.column or (other.row - node.row).abs() >= 1.0
    )
  }

  chosen = nodes.filter(node => node.standing == :chosen).map(node => node.item.part)
  chain = follow(Guide(tangle.catalog(), "M"), "A", 1)
  expect Set.of(chosen) == Set.of(chain?.parts() else [])
}
