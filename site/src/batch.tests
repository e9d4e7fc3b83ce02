import test_tabs { open_tab }
import ./steps { add_to_batch, apply_price, chosen_parts }

with test_tabs

test "a part leaves the batch while it's off sale, and Undo puts it back in its place" {
  tab = open_tab("/discontinue")
  for number in ["12-0451", "49-2210"] { add_to_batch(tab, number) }
  apply_price(tab, "12-0451 NLA")
  tab.click("Discontinue")
  expect chosen_parts(tab) == ["49-2210"]
  tab.click("Undo")
  expect chosen_parts(tab) == ["12-0451", "49-2210"]
}
