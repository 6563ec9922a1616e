import test_tabs { BrowserTab, css, wait }
import vectors { vec2 }
import ../helpers { color_of_ground, lobs, open_match, three_for_the_player }
import ../rules/aim
import ../rules/yard { Point }

with test_tabs

// The yard is 1520 of the picture's 1600 pixels across, and lies on its side.
fn red_at(tab: BrowserTab, place: Point) -> Int {
  zoom = tab.bounding_box(css("#print")).width / 1600.0
  tab.color_at(css("#print"), (40.0 + 190.0 * place.y) * zoom, (40.0 + 190.0 * place.x) * zoom).r
}

test "a match ends with a picture of its dents, which can be relit and saved" {
  set_time_limit(120s)

  // The last ball has no backspin, so it runs on and leaves its crater empty.
  var saved = lobs(three_for_the_player, goal: 3)
  last = aim.Aim { ..aim.Aim(:lob, vec2(1.0, 4.5)), backspin: 0 }.launch()
  saved.throws[7] = last
  crater = aim.rehearse(last).landing
  (upper_wall, lower_wall) = (crater - vec2(0.06, 0.0), crater + vec2(0.06, 0.0))

  tab = open_match(saved: saved)
  tab.click("See the yard")
  expect tab.texts(css("h1")) == ["You win, 3 to 0"]
  expect tab.name_of(css("#print")) == "You 3, Margot 0 · 8 throws in 1 round"

  // Only the wall that faces the sun catches it.
  expect red_at(tab, upper_wall) < 70 and red_at(tab, lower_wall) > 120
  tab.type("Move the sun", "180")
  wait(1s)
  expect red_at(tab, upper_wall) > 120 and red_at(tab, lower_wall) < 70

  // The browser encodes in real time, which the test's clock says nothing about.
  tab.click("Save the picture")
  while tab.downloads().is_empty() { wait(250ms) }
  expect tab.downloads().map(file => file.name) == ["boules-in-the-vineyard.png"]
  expect tab.downloads()[0].body[1..4] == "PNG".bytes

  tab.click("Play again")
  tab.click("Start")
  wait(2s)
  expect tab.texts(css(".points")) == ["0", "0"]
  (one, other) = (color_of_ground(tab, upper_wall), color_of_ground(tab, lower_wall))
  expect one.r > 110 and one.r > one.g + 20 and (one.r - other.r).abs() < 35
}
