import math { tau }
import test_tabs { BrowserTab, css, wait }
import vectors { vec2 }
import ../draw/pen { spoke }
import ../helpers {
  color_of_ground, darkest_across_path, darkest_from, fair_edges, open_match, reopen, saved_in,
  wait_for_turn,
}
import ../rules/neighbor { Neighbor }
import ../rules/yard { Point }
import ../samples {
  hidden_jack, jack_at_far_board, luciens_miss, new_match, older_save, spots, three_for_the_player,
}

with test_tabs

test "a roll presses a groove into the picture, and the neighbor answers it" {
  set_time_limit(120s)
  tab = open_match(older_save())
  before = darkest_across_path(tab)
  untouched = color_of_ground(tab, vec2(1.0, 2.5))
  tab.click("Throw")
  expect tab.is_disabled("Throw")
  wait_for_turn(tab)
  wait(4s)
  expect darkest_across_path(tab) < before - 20
  expect color_of_ground(tab, vec2(1.0, 2.5)) == untouched
}

test "Next round picks up the balls, and leaves each one's crater in the yard" {
  set_time_limit(120s)
  saved = three_for_the_player(8)
  edges = saved.replay().round.balls.map(ball => ball.spot.point() - vec2(0.15, 0.0))
  fresh = open_match(older_save())
  before = edges.map(edge => darkest_from(fresh, edge))
  fresh.close()

  tab = open_match(saved)
  tab.set_reduced_motion(true)
  tab.click("Next round")
  wait(2s)
  expect tab.texts(css(".best")) == ["None thrown", "None thrown"]
  for i, edge in edges { expect darkest_from(tab, edge) < before[i] - 20 }
}

test "the jack and each side's balls are drawn where they lie, in their own colors" {
  set_time_limit(120s)
  saved = three_for_the_player(5)
  (tab, round) = (open_match(saved), saved.replay().round)
  jack = color_of_ground(tab, round.jack.point(), height: 0.025)
  expect jack.r > 230 and jack.g > 190 and jack.b < 160
  for ball in round.balls {
    blues =
      [0.03, 0.055, 0.08].map(height => color_of_ground(tab, ball.spot.point(), height: height).b)
    expect (blues.sum() > 500) == (ball.side == :player)
  }
}

test "a close look at a jack that lies against the far board still shows the earth" {
  set_time_limit(120s)
  tab = open_match(jack_at_far_board())
  tab.click("Walk up")
  wait(4s)
  box = tab.bounding_box(css(".yard"))
  reds = List.filled_by(8, i => tab.color_at(css(".yard"), 20.0 * F64(i + 1), box.height * 0.9).r)

  // Earth is mottled, and darker than the top of a board.
  expect reds.all(red => 100 < red < 200) and reds.min() != reds.max()
}

type Look = from_the_circle | walked_up | measuring

test "a jack that's behind a ball has its whole outline drawn, with the ball showing inside it" {
  set_time_limit(120s)
  look = each(Look.all)
  saved = hidden_jack(if look == :measuring { 8 } else { 5 })
  expect spots(saved)[..2] == [(2000, 6000), (2000, 5893)]
  tab = open_match(saved)
  tab.set_reduced_motion(true)
  if look == :walked_up { tab.click("Walk up") }
  for (width, height) in [(1280, 800), (844, 390)] {
    tab.resize(width, height, pixel_ratio: 2.0)
    wait(1s)
    box = tab.bounding_box(css(".yard"))
    (size, jack) = (vec2(box.width, box.height), vec2(2.0, 6.0))
    camera = match look {
      :from_the_circle => Camera.wide(size)
      :walked_up => Camera.close(size, jack)
      :measuring => framing.on_the_head(size, saved.replay())
    }

    // Boxwood has much less blue in it than steel or earth does.
    (center, radius) = (camera.project(jack, height: 0.0252), 0.036 * camera.scale_at(jack.y))
    for i in 0..16 {
      pixel = center + spoke(F64(i) * tau / 16.0) * (0.92 * radius)
      edge = tab.color_at(css(".yard"), pixel.x, pixel.y)
      expect edge.r > 120 and 2 * edge.b < edge.r
    }

    inside = tab.color_at(css(".yard"), center.x, center.y)
    expect inside.b >= inside.r
  }
}

fn is_chalked(tab: BrowserTab, place: Point) -> Bool { color_of_ground(tab, place).b > 160 }

fn shows_jack_at(tab: BrowserTab, place: Point) -> Bool {
  color = color_of_ground(tab, place, height: 0.025)
  color.r > 200 and color.g > 160 and color.b < 170
}

test "the fair ground is chalked until the jack lies on it" {
  set_time_limit(120s)
  tab = open_match(new_match())
  expect fair_edges.all(place => is_chalked(tab, place))
  expect is_chalked(tab, vec2(1.9, 6.0)) and not is_chalked(tab, vec2(1.8, 6.0))
  expect not shows_jack_at(tab, yard.circle) and not shows_jack_at(tab, vec2(2.0, 6.0))
  tab.click("Throw the jack")
  wait_for_turn(tab)
  wait(1s)
  expect not fair_edges.any(place => is_chalked(tab, place))
  expect shows_jack_at(tab, saved_in(tab).replay().round.jack.point())
}

test "a jack that has missed is drawn where it stopped, with the chalk, and a ring at my mark" {
  set_time_limit(120s)
  tab = open_match(luciens_miss())
  expect shows_jack_at(tab, vec2(2.0, 7.7)) and fair_edges.all(place => is_chalked(tab, place))
  expect is_chalked(tab, vec2(1.9, 6.0))
}

test "a new match wipes the old yard's dents, and the throw that the neighbor was lining up" {
  set_time_limit(120s)
  saved = three_for_the_player(1)
  played = saved.replay()
  (crater, planned) = (played.round.balls[0].spot.point(), Neighbor.margot.plan_for(played).launch)
  tab = open_match(new_match())
  tab.set_reduced_motion(true)
  reopen(tab, saved)
  wait(1s)
  dented = darkest_from(tab, crater - vec2(0.15, 0.0))
  expect is_chalked(tab, aim.rehearse(planned.ball()).stop - vec2(0.1, 0.0))

  // A plan that was left over would be drawn for the jack, until the player's turn begins.
  tab.click("New match")
  tab.click("Start")
  wait(500ms)
  expect not is_chalked(tab, aim.rehearse(planned.jack()).stop - vec2(0.1, 0.0))
  expect darkest_from(tab, crater - vec2(0.15, 0.0)) > dented + 20
}
