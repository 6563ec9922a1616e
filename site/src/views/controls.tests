// Lining up a throw, by the sliders, the keys and the pointer, and after walking up.
import test_tabs { BrowserTab, css, wait }
import vectors { vec2 }
import ../draw/camera { Camera }
import ../draw/framing
import ../helpers { click_yard, color_of_ground, fair_edges, open_match, pixel_of, readings }
import ../rules/yard { Spot }
import ../samples {
  holding, jack_at_far_board, lob_by_jack, luciens_miss, new_match, older_save,
  three_for_the_player,
}

with test_tabs

test "the sliders, the styles and the keys all shape the one throw" {
  set_time_limit(120s)
  tab = open_match(older_save())
  tab.type("Direction", "-4")
  tab.type("Distance", "6")
  tab.click("Lob")
  expect readings(tab) == ["4.0° left", "6.00 m", "58°", "65%"]
  for key in ["2", "right", "down", "w", "a"] { tab.press(key) }
  expect readings(tab) == ["3.7° left", "5.95 m", "37°", "20%"]

  tab.type("Backspin", "100")
  tab.press("d")
  tab.press_in("Loft", "right")
  expect readings(tab) == ["3.7° left", "5.95 m", "38°", "100%"]
}

test "the keys stop at a throw's limits" {
  set_time_limit(120s)
  (start, keys, limits) = each(
    (["29.9", "7.73", "69", "98"], ["right", "up", "w", "d"], "30.0° right, 7.75 m, 70°, 100%"),
    (["-29.9", "2.52", "6", "2"], ["left", "down", "s", "a"], "30.0° left, 2.50 m, 5°, 0%"),
  )
  tab = open_match(holding(5))
  for i, slider in ["Direction", "Distance", "Loft", "Backspin"] { tab.type(slider, start[i]) }
  tab.focus(css(".yard"))
  for key in keys {
    for _ in 0..2 { tab.press(key) }
  }

  expect readings(tab).join(", ") == limits
}

test "dragging on the yard moves the ring there, and letting go doesn't throw" {
  set_time_limit(120s)
  tab = open_match(older_save())
  (from, to) = (pixel_of(tab, vec2(3.0, 5.0)), pixel_of(tab, vec2(1.16, 3.38)))
  rings_edge = vec2(1.06, 3.38)
  expect color_of_ground(tab, rings_edge).b < 150
  tab.point_at(css(".yard"), from.x, from.y)
  tab.pointer_down()
  tab.point_at(css(".yard"), to.x, to.y)
  tab.pointer_up()
  tab.point_at(css(".yard"), from.x, from.y)
  wait(1s)
  expect readings(tab)[..2] == ["16.3° left", "3.00 m"]
  expect color_of_ground(tab, rings_edge).b > 200
  expect tab.is_enabled("Throw")
}

test "a second finger is ignored, and an interrupted touch puts the aim back" {
  set_time_limit(120s)
  tab = open_match(older_save())
  before = readings(tab)
  (first, second) = (pixel_of(tab, vec2(2.0, 3.5)), pixel_of(tab, vec2(1.0, 6.0)))
  tab.finger_down(css(".yard"), first.x, first.y)
  tab.finger_down(css(".yard"), second.x, second.y, finger: 2)
  expect readings(tab)[..2] == ["straight", "3.00 m"]
  tab.cancel_touch()
  expect readings(tab) == before
}

test "a touch that aimed the jack, and is interrupted once that's fair, leaves the ball's aim alone" {
  set_time_limit(120s)
  tab = open_match(luciens_miss())
  pixel = pixel_of(tab, vec2(2.0, 5.5))
  tab.finger_down(css(".yard"), pixel.x, pixel.y)
  expect readings(tab) == ["straight", "5.00 m"]
  tab.press("space")
  tab.cancel_touch()
  expect readings(tab) == ["4.3° right", "4.01 m", "12°", "0%"]
}

test "after walking up, the middle of the view is the jack, and can be aimed at" {
  set_time_limit(120s)
  tab = open_match(older_save())
  tab.click("Walk up")
  wait(3s)
  box = tab.bounding_box(css(".yard"))
  click_yard(tab, vec2(box.width / 2.0, box.height * 0.45))
  expect_aim_at(tab, older_save().replay().round.jack)
}

test "Walk up goes to the jack after a throw that fell 2 m short" {
  set_time_limit(120s)
  saved = older_save(throws: [lob_by_jack(0.0, -2.0), lob_by_jack(0.3, 0.0)])
  tab = open_match(saved)
  tab.click("Walk up")
  wait(3s)
  box = tab.bounding_box(css(".yard"))
  click_yard(tab, vec2(box.width / 2.0, box.height * 0.45))
  expect_aim_at(tab, saved.replay().round.jack)
}

test "Walk up gives the closest look at the ground by the jack, wherever the balls lie" {
  set_time_limit(120s)
  (ours, theirs) = each((0.4, 0.2), (1.2, 0.3), (1.6, 1.0), (3.0, 2.2))
  saved = older_save(throws: [lob_by_jack(0.0, -ours), lob_by_jack(0.0, theirs)])
  tab = open_match(saved)
  tab.set_reduced_motion(true)
  tab.click("Walk up")
  wait(1s)
  (box, jack) = (tab.bounding_box(css(".yard")), saved.replay().round.jack.point())
  beside = jack + vec2(-0.9, 0.5)
  click_yard(tab, Camera.close(vec2(box.width, box.height), jack).project(beside))
  expect_aim_at(tab, Spot.nearest(beside))
}

test "until the jack is fair, Walk up shows all of the fair ground, which can be aimed at" {
  set_time_limit(120s)
  tab = open_match(each(new_match(), luciens_miss()))
  tab.set_reduced_motion(true)
  tab.click("Walk up")
  wait(1s)
  box = tab.bounding_box(css(".yard"))
  camera = framing.on_the_fair_ground(vec2(box.width, box.height))
  for pixel in fair_edges.map(place => camera.project(place)) {
    expect tab.color_at(css(".yard"), pixel.x, pixel.y).b > 160
  }

  click_yard(tab, camera.project(vec2(0.6, 5.3)))
  expect readings(tab) == ["16.3° left", "5.00 m"]
}

test "a shot that's pointed at the top of a ball is aimed at that ball, and not behind it" {
  set_time_limit(120s)
  saved = three_for_the_player(5)
  (tab, rival) = (open_match(saved), saved.replay().round.balls[1].spot)
  tab.click("Shoot")
  click_yard(tab, pixel_of(tab, rival.point(), height: 0.12))
  expect_aim_at(tab, rival)
}

test "a ball that lies against the far board can be aimed at" {
  set_time_limit(120s)
  tab = open_match(jack_at_far_board())
  rival = jack_at_far_board().replay().round.balls[4].spot
  expect rival.y > 7850
  tab.click("Shoot")
  click_yard(tab, pixel_of(tab, rival.point(), height: 0.05))
  expect_aim_at(tab, rival)
}

fn expect_aim_at(tab: BrowserTab, spot: Spot) {
  way = spot.point() - vec2(2.0, 0.5)
  expect (tab.value("Distance").to_float() else 0.0).is_near(way.length(), 0.011)
  expect (tab.value("Direction").to_float() else 99.0).is_near(way.x.atan2(way.y).to_degrees(), 0.1)
}
