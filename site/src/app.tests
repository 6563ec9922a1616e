import test_tabs { wait }
import vectors { vec2 }
import ./helpers { color_of_ground, open_match }

with test_tabs

test "a roll presses a groove into the picture, and the neighbor answers it" {
  tab = open_match()
  across = List.filled_by(12, i => vec2(2.06 + 0.015 * F64(i), 2.5))
  before = across.map(place => color_of_ground(tab, place).r)
  untouched = color_of_ground(tab, vec2(1.0, 2.5))
  tab.click("Throw")
  expect tab.is_disabled("Throw")
  helpers.wait_for_turn(tab)
  wait(4s)
  after = across.map(place => color_of_ground(tab, place).r)
  expect (after.min() else 255) < (before.min() else 0) - 20
  expect color_of_ground(tab, vec2(1.0, 2.5)) == untouched
}
