import test_tabs { css, open_tab }

test "the yard is drawn in the color of earth, under a pale sky" with test_tabs {
  tab = open_tab("/")
  earth = tab.color_at(css("canvas"), 470.0, 500.0)
  sky = tab.color_at(css("canvas"), 470.0, 2.0)
  expect earth.r > earth.g > earth.b > 50 and sky.b > earth.b + 50
}
