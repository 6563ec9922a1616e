// The page as a whole.
import test_tabs { becomes_true, css }
import ./helpers { open_another_tab, open_match, racks, readings, saved_in, wait_for_turn }
import ./samples { holding, luciens_miss, new_match, older_save }

with test_tabs

test "the first round in README.md goes as it says" {
  set_time_limit(5m)
  tab = open_another_tab()
  tab.set_reduced_motion(true)
  tab.resize(640, 400)
  expect tab.is_visible("Your jack to throw") and tab.texts(css(".tally h2")) == ["You", "Margot"]
  expect readings(tab) == ["straight", "5.50 m"]
  tab.click("Throw the jack")
  wait_for_turn(tab)
  tab.click("Lob")
  tab.type("Distance", "5.5")
  for _ in 0..4 {
    wait_for_turn(tab)
    expect tab.is_visible("Your throw")
    tab.click("Throw")
  }

  expect becomes_true(60s, () => tab.is_visible("Next round"))
  expect tab.count(css(".measure li")) >= 2 and saved_in(tab).throws.size == 8
  tab.click("Next round")
  expect racks(tab) == ("4 balls left", "4 balls left")
}

test "a whole round can be played from the keyboard, and a reload measures it the same" {
  set_time_limit(5m)
  tab = open_match(older_save(goal: 1))
  tab.set_reduced_motion(true)
  tab.resize(640, 400)
  for style in ["1", "2", "3", "4"] {
    wait_for_turn(tab)
    tab.press(style)
    tab.press("space")
  }

  expect becomes_true(60s, () => tab.is_visible("See the yard"))
  measured = (tab.name_of(css(".yard")), tab.texts(css(".tally")))
  tab.reload()
  expect (tab.name_of(css(".yard")), tab.texts(css(".tally"))) == measured
  tab.press("space")
  expect tab.name_of(css("#print")).ends_with("8 throws in 1 round")
}

test "random clicks and keys don't break the page" {
  set_time_limit(5m)
  saved = each(older_save(), new_match(), luciens_miss(), holding(5))
  open_match(saved).run_random_steps(40)
}

test "a new match hints at how to aim the jack, and then the first ball" {
  set_time_limit(120s)
  (for_jack, for_ball) =
    ("Drag the ring to where you want the jack.", "Drag the ring up to the jack, then throw.")
  tab = open_match(new_match())
  expect tab.texts(css(".hint")) == [for_jack] and tab.texts(css("q")) == ["After you, neighbor."]
  tab.press("z")
  expect tab.count(css(".hint")) == 0 and tab.texts(css(".walk")) == ["Walk back"]
  tab.press("z")
  expect tab.texts(css(".hint")) == [for_jack] and tab.texts(css(".walk")) == ["Walk up"]

  tab.press("z")
  tab.press("space")
  wait_for_turn(tab)
  expect saved_in(tab).replay().jack_stage == :thrown
  expect tab.texts(css(".hint")) == [for_ball] and tab.texts(css(".walk")) == ["Walk up"]
  tab.press("space")
  expect tab.is_visible("You throw…") and tab.count(css(".hint")) == 0
}
