import math { tau }
import test_tabs { css, wait }
import vectors { vec2 }
import ../draw/pen { spoke }
import ../helpers { hidden_jack, jack_at_far_board, open_match }

with test_tabs

test "a close look at a jack that lies against the far board still shows the earth" {
  set_time_limit(120s)
  tab = open_match(saved: jack_at_far_board)
  tab.click("Walk up")
  wait(4s)
  box = tab.bounding_box(css(".yard"))
  reds = List.filled_by(8, i => tab.color_at(css(".yard"), 20.0 * F64(i + 1), box.height * 0.9).r)

  // Earth is mottled, and darker than the top of a board.
  expect reds.all(red => 100 < red < 200) and reds.min() != reds.max()
}

type Look = from_the_circle | walked_up | measuring

test "a jack that's behind a ball has its whole outline drawn, with the ball showing inside it" {
  set_time_limit(120s)
  look = each(Look.all)
  saved = hidden_jack(if look == :measuring { 8 } else { 5 })
  expect helpers.spots(saved)[..2] == [(2000, 6000), (2000, 5893)]
  tab = open_match(saved: saved)
  tab.set_reduced_motion(true)
  if look == :walked_up { tab.click("Walk up") }
  for (width, height) in [(1280, 800), (844, 390)] {
    tab.resize(width, height, pixel_ratio: 2.0)
    wait(1s)
    box = tab.bounding_box(css(".yard"))
    (size, jack) = (vec2(box.width, box.height), vec2(2.0, 6.0))
    camera = match look {
      :from_the_circle => Camera.wide(size)
      :walked_up => Camera.close(size, jack)
      :measuring => framing.on_the_head(size, saved.replay())
    }

    // Boxwood has much less blue in it than steel or earth does.
    (center, radius) = (camera.project(jack, height: 0.0252), 0.036 * camera.scale_at(jack.y))
    for i in 0..16 {
      pixel = center + spoke(F64(i) * tau / 16.0) * (0.92 * radius)
      edge = tab.color_at(css(".yard"), pixel.x, pixel.y)
      expect edge.r > 120 and 2 * edge.b < edge.r
    }

    inside = tab.color_at(css(".yard"), center.x, center.y)
    expect inside.b >= inside.r
  }
}
