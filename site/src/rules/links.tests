fn link(replacement: Replacement) -> Link { Link { id: 1, original: "A", replacement } }

fn written(step: Step) -> Text {
  "{step.source} > {step.items.map(item => "{item.quantity} {item.part}").join(" + ")}"
}

test "only a link that works both ways has a step back" {
  bolts = Item { part: "C", quantity: 4 }
  expect link(:one_way("B")).steps().map(written) == ["A > 1 B"]
  expect link(:both_ways("B")).steps().map(written) == ["A > 1 B", "B > 1 A"]
  expect link(:set([bolts])).steps().map(written) == ["A > 4 C"]
  expect link(:adapted("B", bolts)).steps().map(written) == ["A > 1 B + 4 C"]
}

test "a link applies to the machines that it lists, and an empty list means none" {
  general = link(:one_way("B"))
  expect general.applies_to("M")
  expect Link { ..general, scope: :only(["M"]) }.applies_to("M")
  expect not Link { ..general, scope: :only(["M2"]) }.applies_to("M")
  expect not Link { ..general, scope: :only([]) }.applies_to("M")
}
