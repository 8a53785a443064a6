import test_tabs { open_tab, role }

test "the page shows the jumper" with test_tabs {
  expect open_tab("/").is_visible(role(:img, "A jumper between two ropes"))
}
