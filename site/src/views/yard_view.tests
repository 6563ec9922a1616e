import test_tabs { css, wait }
import ../helpers { jack_at_far_board, open_match }

with test_tabs

test "a close look at a jack that lies against the far board still shows the earth" {
  set_time_limit(120s)
  tab = open_match(saved: jack_at_far_board)
  tab.click("Walk up")
  wait(4s)
  box = tab.bounding_box(css(".yard"))
  reds = List.filled_by(8, i => tab.color_at(css(".yard"), 20.0 * F64(i + 1), box.height * 0.9).r)

  // Earth is mottled, and darker than the top of a board.
  expect reds.all(red => 100 < red < 200) and reds.min() != reds.max()
}
