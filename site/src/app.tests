import test_tabs { css, open_tab }

test "the yard is drawn in the color of earth" with test_tabs {
  color = open_tab("/").color_at(css("canvas"), 470.0, 500.0)
  expect color.r > color.g > color.b > 50
}
