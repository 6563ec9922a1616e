import test_tabs { BrowserTab, TestColor, css, wait }
import vectors { vec2 }
import ../helpers { color_of_ground, open_match, open_picture }
import ../rules/aim { Aim }
import ../rules/diary { Diary, Opening }
import ../rules/yard { Point, Spot }
import ../samples { three_for_the_player }

with test_tabs

// The yard is 1520 of the picture's 1600 pixels across, and lies on its side.
fn red_at(tab: BrowserTab, place: Point) -> Int {
  zoom = tab.bounding_box(css("#print")).width / 1600.0
  tab.color_at(css("#print"), (40.0 + 190.0 * place.y) * zoom, (40.0 + 190.0 * place.x) * zoom).r
}

// Upright, it's 1520 of 1680 pixels long, with the circle at the bottom.
fn upright_color_at(tab: BrowserTab, place: Point) -> TestColor {
  zoom = tab.bounding_box(css("#print")).height / 1680.0
  tab.color_at(css("#print"), (40.0 + 190.0 * place.x) * zoom, (1560.0 - 190.0 * place.y) * zoom)
}

// A match whose last ball has no backspin, so it runs on and leaves its crater empty, and the left
// and right walls of that crater.
fn with_an_empty_crater() -> (Diary, Point, Point) {
  var saved = three_for_the_player(8, goal: 3)
  last = Aim { ..Aim(:lob, vec2(1.0, 4.5)), backspin: 0 }.launch()
  saved.throws[7] = last
  crater = aim.rehearse(last.ball()).landing
  (saved, crater - vec2(0.06, 0.0), crater + vec2(0.06, 0.0))
}

fn save_picture_of(tab: BrowserTab) -> List<u8> {
  earlier = tab.downloads().size
  tab.click("Save the picture")

  // The browser encodes in real time, which the test's clock says nothing about.
  while tab.downloads().size == earlier { wait(250ms) }
  tab.downloads()[earlier].body
}

test "a match ends with a picture of its dents, which can be relit and saved" {
  set_time_limit(120s)
  (saved, upper_wall, lower_wall) = with_an_empty_crater()
  tab = open_match(saved)
  tab.click("See the yard")
  expect tab.texts(css("h1")) == ["You win, 3 to 0"]
  expect tab.name_of(css("#print")) == "You 3, Margot 0 · 8 throws in 1 round"

  // Only the wall that faces the sun catches it.
  expect red_at(tab, upper_wall) < 70 and red_at(tab, lower_wall) > 120
  tab.type("Move the sun", "180")
  wait(1s)
  expect red_at(tab, upper_wall) > 120 and red_at(tab, lower_wall) < 70

  expect save_picture_of(tab)[1..4] == "PNG".bytes
  expect tab.downloads().map(file => file.name) == ["boules-in-the-vineyard.png"]

  tab.click("Play again")
  tab.click("Start")
  wait(2s)
  expect tab.texts(css(".points")) == ["0", "0"] and tab.is_focused(css(".yard"))
  (one, other) = (color_of_ground(tab, upper_wall), color_of_ground(tab, lower_wall))
  expect one.r > 110 and one.r > one.g + 20 and (one.r - other.r).abs() < 35
}

test "a match of one round with a missed jack closes with 8 throws" {
  set_time_limit(120s)
  miss = Opening { launch: Aim(:roll, vec2(2.0, 3.0)).launch(), placed: Spot { x: 2384, y: 5874 } }
  tossed = three_for_the_player(8, goal: 3)
  tab = open_match(Diary { ..tossed, tossed_rounds: 0, openings: [miss] })
  tab.click("See the yard")
  expect tab.name_of(css("#print")) == "You 3, Margot 0 · 8 throws in 1 round"
}

test "an upright phone shows the yard upright, where it can be relit and zoomed" {
  set_time_limit(120s)
  (saved, left_wall, right_wall) = with_an_empty_crater()
  tab = open_match(saved, has_touch: true)
  tab.click("See the yard")
  tab.resize(390, 800)
  wait(1s)
  whole = tab.bounding_box(css("#print"))
  expect whole.height * 1520.0 / 1680.0 >= 450.0

  // The chalk circle and the jack are where they should be, and the mount hides no corner.
  expect upright_color_at(tab, vec2(2.26, 0.5)).b > upright_color_at(tab, vec2(2.0, 0.5)).b + 30
  jack = upright_color_at(tab, saved.replay().round.jack.point())
  expect jack.r > 180 and jack.g > 150 and jack.b < 130
  for x in [0.02, 3.98] {
    for y in [0.02, 7.98] { expect upright_color_at(tab, vec2(x, y)).b < 130 }
  }

  expect upright_color_at(tab, left_wall).r < 70 and upright_color_at(tab, right_wall).r > 120
  tab.type("Move the sun", "180")
  wait(1s)
  expect upright_color_at(tab, left_wall).r > 120 and upright_color_at(tab, right_wall).r < 70

  tab.click("Zoom in")
  wait(1s)
  expect tab.bounding_box(css("#print")).height.is_near(2.0 * whole.height, 1.0)
  tab.click("Show all")
  wait(1s)
  expect tab.bounding_box(css("#print")).height.is_near(whole.height, 1.0)

  // Turning the phone turns the picture back, with the sun where it was.
  tab.resize(844, 390)
  wait(1s)
  expect red_at(tab, left_wall) > 120 and red_at(tab, right_wall) < 70
}

test "an upright phone saves the same picture as a desktop does" {
  set_time_limit(120s)
  tab = open_picture()
  tab.resize(1280, 800)
  at_first = save_picture_of(tab)
  tab.type("Move the sun", "90")
  relit = save_picture_of(tab)
  expect (relit.be32(16), relit.be32(20)) == (1600, 920) and relit != at_first

  tab.resize(390, 800)
  wait(1s)
  expect save_picture_of(tab) == relit
}
