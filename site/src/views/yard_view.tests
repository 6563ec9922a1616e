import math { tau }
import test_tabs { BrowserTab, css, wait }
import vectors { vec2 }
import ../draw/pen { spoke }
import ../helpers { click_yard, color_of_ground, open_match, readings, saved_in, wait_for_turn }
import ../rules/yard { Point }
import ../samples { hidden_jack, jack_at_far_board, luciens_miss, new_match, spots }

with test_tabs

test "a close look at a jack that lies against the far board still shows the earth" {
  set_time_limit(120s)
  tab = open_match(jack_at_far_board())
  tab.click("Walk up")
  wait(4s)
  box = tab.bounding_box(css(".yard"))
  reds = List.filled_by(8, i => tab.color_at(css(".yard"), 20.0 * F64(i + 1), box.height * 0.9).r)

  // Earth is mottled, and darker than the top of a board.
  expect reds.all(red => 100 < red < 200) and reds.min() != reds.max()
}

type Look = from_the_circle | walked_up | measuring

test "a jack that's behind a ball has its whole outline drawn, with the ball showing inside it" {
  set_time_limit(120s)
  look = each(Look.all)
  saved = hidden_jack(if look == :measuring { 8 } else { 5 })
  expect spots(saved)[..2] == [(2000, 6000), (2000, 5893)]
  tab = open_match(saved)
  tab.set_reduced_motion(true)
  if look == :walked_up { tab.click("Walk up") }
  for (width, height) in [(1280, 800), (844, 390)] {
    tab.resize(width, height, pixel_ratio: 2.0)
    wait(1s)
    box = tab.bounding_box(css(".yard"))
    (size, jack) = (vec2(box.width, box.height), vec2(2.0, 6.0))
    camera = match look {
      :from_the_circle => Camera.wide(size)
      :walked_up => Camera.close(size, jack)
      :measuring => framing.on_the_head(size, saved.replay())
    }

    // Boxwood has much less blue in it than steel or earth does.
    (center, radius) = (camera.project(jack, height: 0.0252), 0.036 * camera.scale_at(jack.y))
    for i in 0..16 {
      pixel = center + spoke(F64(i) * tau / 16.0) * (0.92 * radius)
      edge = tab.color_at(css(".yard"), pixel.x, pixel.y)
      expect edge.r > 120 and 2 * edge.b < edge.r
    }

    inside = tab.color_at(css(".yard"), center.x, center.y)
    expect inside.b >= inside.r
  }
}

// The middle of each of the fair ground's four sides, clear of the guide.
const fair_edges: List<Point> = [
  vec2(0.5, 6.0), vec2(3.5, 6.0), vec2(2.695, 4.439), vec2(2.61, 7.473),
]

fn is_chalked(tab: BrowserTab, place: Point) -> Bool { color_of_ground(tab, place).b > 160 }

fn shows_jack_at(tab: BrowserTab, place: Point) -> Bool {
  color = color_of_ground(tab, place, height: 0.025)
  color.r > 200 and color.g > 160 and color.b < 170
}

test "the fair ground is chalked until the jack lies on it" {
  set_time_limit(120s)
  tab = open_match(new_match())
  expect fair_edges.all(place => is_chalked(tab, place))
  expect is_chalked(tab, vec2(1.9, 6.0)) and not is_chalked(tab, vec2(1.8, 6.0))
  expect not shows_jack_at(tab, yard.circle) and not shows_jack_at(tab, vec2(2.0, 6.0))
  tab.click("Throw the jack")
  wait_for_turn(tab)
  wait(1s)
  expect not fair_edges.any(place => is_chalked(tab, place))
  expect shows_jack_at(tab, saved_in(tab).replay().round.jack.point())
}

test "a jack that has missed is drawn where it stopped, with the chalk, and a ring at my mark" {
  set_time_limit(120s)
  tab = open_match(luciens_miss())
  expect shows_jack_at(tab, vec2(2.0, 7.7)) and fair_edges.all(place => is_chalked(tab, place))
  expect is_chalked(tab, vec2(1.9, 6.0))
}

test "until the jack is fair, Walk up shows all of the fair ground, which can be aimed at" {
  set_time_limit(120s)
  tab = open_match(each(new_match(), luciens_miss()))
  tab.set_reduced_motion(true)
  tab.click("Walk up")
  wait(1s)
  box = tab.bounding_box(css(".yard"))
  camera = framing.on_the_fair_ground(vec2(box.width, box.height))
  for pixel in fair_edges.map(place => camera.project(place)) {
    expect tab.color_at(css(".yard"), pixel.x, pixel.y).b > 160
  }

  click_yard(tab, camera.project(vec2(0.6, 5.3)))
  expect readings(tab) == ["16.3° left", "5.00 m"]
}
