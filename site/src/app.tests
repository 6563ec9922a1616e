import test_tabs { becomes_true, css, wait }
import vectors { vec2 }
import ./helpers {
  color_of_ground, darkest_across_path, darkest_from, open_match, saved_in, wait_for_turn,
}
import ./rules/aim { Aim }
import ./rules/diary { Diary, Opening }
import ./rules/yard { Spot }
import ./samples { holding, luciens_miss, new_match, older_save, three_for_the_player }

with test_tabs

test "a roll presses a groove into the picture, and the neighbor answers it" {
  set_time_limit(120s)
  tab = open_match(older_save())
  before = darkest_across_path(tab)
  untouched = color_of_ground(tab, vec2(1.0, 2.5))
  tab.click("Throw")
  expect tab.is_disabled("Throw")
  wait_for_turn(tab)
  wait(4s)
  expect darkest_across_path(tab) < before - 20
  expect color_of_ground(tab, vec2(1.0, 2.5)) == untouched
}

test "Next round picks up the balls, and leaves each one's crater in the yard" {
  set_time_limit(120s)
  saved = three_for_the_player(8)
  edges = saved.replay().round.balls.map(ball => ball.spot.point() - vec2(0.15, 0.0))
  fresh = open_match(older_save())
  before = edges.map(edge => darkest_from(fresh, edge))
  fresh.close()

  tab = open_match(saved)
  tab.set_reduced_motion(true)
  tab.click("Next round")
  wait(2s)
  expect tab.texts(css(".best")) == ["None thrown", "None thrown"]
  for i, edge in edges { expect darkest_from(tab, edge) < before[i] - 20 }
}

test "the jack and each side's balls are drawn where they lie, in their own colors" {
  set_time_limit(120s)
  saved = three_for_the_player(5)
  (tab, round) = (open_match(saved), saved.replay().round)
  jack = color_of_ground(tab, round.jack.point(), height: 0.025)
  expect jack.r > 230 and jack.g > 190 and jack.b < 160
  for ball in round.balls {
    blues =
      [0.03, 0.055, 0.08].map(height => color_of_ground(tab, ball.spot.point(), height: height).b)
    expect (blues.sum() > 500) == (ball.side == :player)
  }
}

test "the sound stays off after a reload" {
  set_time_limit(120s)
  tab = open_match(older_save())
  expect tab.attribute("Sound", "aria-pressed") == "true"
  tab.click("Sound")
  tab.reload()
  expect tab.attribute("Sound", "aria-pressed") == "false"
}

test "the yard and the Throw button fit on the screen together" {
  set_time_limit(120s)
  tab = open_match(older_save())
  for (width, height) in [(390, 760), (1366, 650), (820, 1180)] {
    tab.resize(width, height)
    button = tab.bounding_box("Throw")
    expect button.y + button.height <= F64(height) and not tab.overflows_horizontally(css("html"))
    expect tab.bounding_box(css(".yard")).height > 300.0
  }
}

test "a whole round can be played from the keyboard, and a reload measures it the same" {
  set_time_limit(5m)
  tab = open_match(older_save(goal: 1))
  tab.set_reduced_motion(true)
  tab.resize(640, 400)
  for style in ["1", "2", "3", "4"] {
    wait_for_turn(tab)
    tab.press(style)
    tab.press("space")
  }

  expect becomes_true(60s, () => tab.is_visible("See the yard"))
  measured = (tab.name_of(css(".yard")), tab.texts(css(".tally")))
  tab.reload()
  expect (tab.name_of(css(".yard")), tab.texts(css(".tally"))) == measured
  tab.press("space")
  expect tab.name_of(css("#print")).ends_with("8 throws in 1 round")
}

test "a match of one round with a missed jack closes with 8 throws" {
  set_time_limit(120s)
  miss = Opening { launch: Aim(:roll, vec2(2.0, 3.0)).launch(), placed: Spot { x: 2384, y: 5874 } }
  tossed = three_for_the_player(8, goal: 3)
  tab = open_match(Diary { ..tossed, tossed_rounds: 0, openings: [miss] })
  tab.click("See the yard")
  expect tab.name_of(css("#print")) == "You 3, Margot 0 · 8 throws in 1 round"
}

test "random clicks and keys don't break the page" {
  set_time_limit(5m)
  saved = each(older_save(), new_match(), luciens_miss(), holding(5))
  open_match(saved).run_random_steps(40)
}

test "a new match hints at how to aim the jack, and then the first ball" {
  set_time_limit(120s)
  (for_jack, for_ball) =
    ("Drag the ring to where you want the jack.", "Drag the ring up to the jack, then throw.")
  tab = open_match(new_match())
  expect tab.texts(css(".hint")) == [for_jack] and tab.texts(css("q")) == ["After you, neighbor."]
  tab.press("z")
  expect tab.count(css(".hint")) == 0 and tab.texts(css(".walk")) == ["Walk back"]
  tab.press("z")
  expect tab.texts(css(".hint")) == [for_jack] and tab.texts(css(".walk")) == ["Walk up"]

  tab.press("z")
  tab.press("space")
  wait_for_turn(tab)
  expect saved_in(tab).replay().jack_stage == :thrown
  expect tab.texts(css(".hint")) == [for_ball] and tab.texts(css(".walk")) == ["Walk up"]
  tab.press("space")
  expect tab.is_visible("You throw…") and tab.count(css(".hint")) == 0
}
