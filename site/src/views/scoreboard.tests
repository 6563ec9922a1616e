import test_tabs { css, wait }
import vectors { vec2 }
import ../draw/framing
import ../helpers { open_match, racks }
import ../rules/diary { Diary }
import ../samples {
  close_call, jack_in_the_middle, lob, lob_by_jack, neck_and_neck, older_save, spots,
  three_for_the_player,
}

with test_tabs

// A lob settles into its own crater, within 3 cm of where it's aimed.
fn expect_centimeters(texts: [Text], expected: [F64]) {
  expect texts.size == expected.size
  for i, text in texts {
    shown = text.replace("Best ", "").strip_suffix(" cm")?.to_float() else panic("not a length")
    expect shown.is_near(expected[i], 3.0)
  }
}

test "the closer side throws once the other has run out" {
  set_time_limit(120s)
  tab = open_match(three_for_the_player(5))
  expect tab.texts(css(".standing")) == ["Your throw Margot has no balls left."]
  expect racks(tab) == ("3 balls left", "0 balls left")
  expect tab.count(css(".player .thrown")) == 1 and tab.count(css(".neighbor .thrown")) == 4
  expect tab.texts(css(".points")) == ["0", "0"]
  expect_centimeters(tab.texts(css(".best")), [30.0, 60.0])
}

test "a round is measured and scored once, and hurrying on wastes no ball" {
  set_time_limit(120s)
  tab = open_match(three_for_the_player(8))
  expect tab.texts(css(".measure h2")) == ["You score 3 points"] and tab.is_disabled("Throw")
  expect_centimeters(tab.texts(css(".measure li")), [30.0, 40.0, 50.0, 60.0])
  expect tab.count(css(".measure .player.counts")) == 3 and tab.count(css(".counts")) == 3

  tab.double_click("Next round")
  tab.press("space")
  wait(2s)
  expect tab.texts(css(".points")) == ["3", "0"]
  expect tab.texts(css(".progress"))[0].equals_no_case_ascii("Round 2 · first to 7")
  expect tab.texts(css(".history .player")) == ["+3"]
  expect tab.name_of(css(".history li")) == "Round 1: You score 3 points"
  expect racks(tab) == ("4 balls left", "4 balls left") and tab.is_enabled("Throw the jack")
}

test "the measure's dashed circle passes through the losing side's best ball" {
  set_time_limit(120s)
  saved = three_for_the_player(8)
  (tab, game) = (open_match(saved), saved.replay())
  box = tab.bounding_box(css(".yard"))
  camera = framing.on_the_head(vec2(box.width, box.height), game)
  radius = F64(game.round.jack.millimeters_to(game.round.balls[1].spot)) / 1000.0
  blues = List.filled_by(12, i => {
    angle = 3.6 + 0.04 * F64(i)
    pixel = camera.project(game.round.jack.point() + vec2(angle.cos(), angle.sin()) * radius)
    tab.color_at(css(".yard"), pixel.x, pixel.y).b
  })

  expect blues.count(blue => blue > 140) >= 3
}

// The first two balls stop exactly as far from the jack as each other, and the rest are farther.
fn dead_heat(thrown: Int) -> Diary {
  throws = [
    lob_by_jack(0.25, 0.02), lob_by_jack(-0.26, 0.02), lob_by_jack(0.0, 0.9),
    lob_by_jack(0.0, -1.2), lob_by_jack(0.5, 0.7), lob_by_jack(0.0, 0.5), lob_by_jack(0.6, -0.6),
    lob_by_jack(0.0, -0.5),
  ]
  older_save(throws: throws[..thrown])
}

test "a real dead heat has the last thrower go again, scores nothing, and keeps the opener" {
  set_time_limit(120s)
  early = open_match(dead_heat(2))
  expect early.texts(css(".tally.up h2")) == ["Margot"]
  expect early.is_visible("It's a dead heat, so the last thrower goes again.")
  early.close()

  tab = open_match(dead_heat(8))
  expect tab.texts(css(".measure h2")) == ["Nobody scores"] and tab.count(css(".counts")) == 0
  expect tab.texts(css(".measure .player")) == ["25.4 cm"]
  expect tab.texts(css(".measure .neighbor")) == ["25.4 cm"]
  expect tab.texts(css(".best")) == ["Best 25.4 cm", "Best 25.4 cm"]
  tab.click("Next round")
  wait(2s)
  expect tab.texts(css(".points")) == ["0", "0"] and tab.texts(css(".history li")) == ["+0"]
  expect tab.is_enabled("Throw the jack")
}

test "the measure shows the opponent's best, and not a ball of the scorer's that ties with it" {
  set_time_limit(120s)
  tab = open_match(older_save(throws: dead_heat(7).throws + [lob_by_jack(0.0, -0.18)]))
  expect tab.texts(css(".measure h2")) == ["You score 1 point"]
  expect tab.texts(css(".measure .neighbor")) == ["25.4 cm"]
  expect_centimeters(tab.texts(css(".measure .player")), [18.0])
}

test "a lead that's too small to print is said to be by a hair, until the round is over" {
  set_time_limit(120s)
  (thrown, headline) = each((2, "Margot"), (5, "Your throw"), (8, "You score 1 point"))
  tab = open_match(close_call(thrown))
  expect tab.texts(css(".standing h2"))[0].starts_with(headline)
  expect tab.texts(css(".best")) == ["Best 28.6 cm by a hair", "Best 28.6 cm"]
  if thrown == 8 {
    expect tab.texts(css(".measure h2")) == ["You score 1 point"]
    expect tab.texts(css(".measure .player")) == ["28.6 cm by a hair"]
    expect tab.texts(css(".measure .neighbor")) == ["28.6 cm"]
  }
}

test "neither a dead heat nor a lead that shows is by a hair" {
  set_time_limit(120s)
  (is_dead_heat, x, theirs) = each((true, 1893, "Best 10.7 cm"), (false, 1892, "Best 10.8 cm"))
  saved = neck_and_neck(is_dead_heat, thrown: 2)
  expect spots(saved) == [(2000, 6000), (2107, 6000), (x, 6000)]
  expect open_match(saved).texts(css(".best")) == ["Best 10.7 cm", theirs]
}

test "the neighbor can lead by a hair too, and in meters" {
  set_time_limit(120s)
  throws = [lob(12.608, 7.621, backspin: 100), lob(-12.618, 7.6125, backspin: 100)]
  saved = older_save(throws: throws, seed: jack_in_the_middle)
  expect spots(saved) == [(2000, 6000), (3234, 6000), (769, 6000)]
  expect open_match(saved).texts(css(".best")) == ["Best 1.23 m", "Best 1.23 m by a hair"]
}

test "a second point by a hair is explained in the measure, and not on the scoreboard" {
  set_time_limit(120s)
  throws = [
    lob(-0.063, 7.6499, backspin: 100), lob(-3.029, 7.5309, backspin: 100), lob(-10.958, 6.7813),
    lob(-8.506, 6.3022), lob(10.846, 6.9312, backspin: 100), lob(2.841, 7.114, backspin: 30),
    lob(8.471, 6.4227, backspin: 100), lob(-0.284, 6.0283),
  ]
  saved = older_save(throws: throws, seed: jack_in_the_middle)
  expect spots(saved)[..3] == [(2000, 6000), (2000, 6200), (1700, 6010)]
  expect spots(saved)[6] == (2300, 6000)
  tab = open_match(saved)
  expect tab.texts(css(".measure h2")) == ["You score 2 points"]
  expect tab.texts(css(".measure li")) == ["20.0 cm", "30.0 cm by a hair", "30.0 cm"]
  expect tab.texts(css(".best")) == ["Best 20.0 cm", "Best 30.0 cm"]

  // A screen reader passes over what's hidden from it, and over the inside of a picture.
  expect tab.count(css(".hair")) == 1
  expect tab.count(css(":is([aria-hidden], [role=img]) .hair, .hair[aria-hidden]")) == 0
}
