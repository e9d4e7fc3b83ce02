import test_tabs { css, open_tab }

with test_tabs

test "a link is found by its adapter, and its row says all that it needs" {
  tab = open_tab("/links")
  tab.type(css("input[type=search]"), "68-5530")
  expect tab.texts(css("tbody td"))[..4].join(" | ")
    == "18-5520 Steel idler pulley | With adapter | 68-5525 with adapter 2 × 68-5530 | Only GT-12, GT-16"
}
