import test_tabs { open_tab }

test "an address that leads nowhere offers a way back" with test_tabs {
  expect open_tab("/nowhere").is_visible("Look up a number")
}
