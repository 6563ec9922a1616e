// That each screen fits a phone, whichever way it's held. A touch screen has larger controls, so
// a phone is tried with one, and as a window of the same size.
import test_tabs { BrowserTab, css, wait }
import vectors { vec2 }
import ./draw/framing
import ./draw/camera { Camera }
import ./helpers { open_match, open_picture, save_elsewhere, wait_for_turn }
import ./rules/diary
import ./rules/jack
import ./samples { holding, luciens_miss, new_match, older_save, tenth_round, trailing, with_lob }

with test_tabs

const phones = [(844, 390), (390, 664), (390, 800)]

// Turns the phone, and checks that just `count` things match, each wholly inside the window and
// clear of the others, and that there's nothing to scroll to.
fn expect_in_view(tab: BrowserTab, size: (Int, Int), selector: Str, count: Int) {
  (width, height) = size
  tab.resize(width, height)
  wait(1s)
  expect tab.bounding_box(css("main")).height <= F64(height)
  expect not tab.overflows_horizontally(css("html"))
  boxes = tab.bounding_boxes(css(selector))
  expect boxes.size == count
  for i, box in boxes {
    expect 0.0 <= box.x and box.x + box.width <= F64(width)
    expect 0.0 <= box.y and box.y + box.height <= F64(height)
    for other in boxes[..i] { expect not box.overlaps(other) }
  }
}

const scores = ".tally h2, .points, .rack, .best"

test "all that a throw needs is in view at once" {
  set_time_limit(120s)
  tab = open_match(tenth_round(2), has_touch: each(false, true))
  expect tab.texts(css(".progress"))[0].equals_no_case_ascii("Round 10 · first to 13")
  expect tab.texts(css(".best")) == ["Best 30.0 cm", "Best 30.0 cm by a hair"]
  expect tab.is_enabled("Throw")
  tab.type("Direction", "30")  // This has the longest reading.
  for phone in phones {
    expect_in_view(tab, phone, ".yard, {scores}, .standing, .controls button, .dial > *", 27)
    expect tab.bounding_box(css(".yard")).height > 250.0
    expect not tab.overflows_horizontally(css(".neighbor .best"))
  }
}

// No part of the fair ground is off the canvas, or under something that stands on it.
fn expect_fair_ground_in_view(tab: BrowserTab, is_walked_up: Bool) {
  yard = tab.bounding_box(css(".yard"))
  size = vec2(yard.width, yard.height)
  camera = if is_walked_up { framing.on_the_fair_ground(size) } else { Camera.wide(size) }
  covers = tab.bounding_boxes(css(".walk, .hint"))
  for pixel in jack.edge().map(place => camera.project(place)) {
    expect 0.0 < pixel.x < size.x and 0.0 < pixel.y < size.y
    (x, y) = (yard.x + pixel.x, yard.y + pixel.y)
    expect not covers.any(it => it.x <= x <= it.x + it.width and it.y <= y <= it.y + it.height)
  }
}

test "all that throwing or placing the jack needs is in view, and a warning moves nothing" {
  set_time_limit(120s)
  saved = each(new_match(), luciens_miss())
  tab = open_match(saved, has_touch: each(false, true))
  needed = ".yard, .progress, .whose, {scores}, .standing, .jack-advice, .throw, .dial > *"
  for phone in phones {
    tab.type("Direction", "0")
    expect_in_view(tab, phone, needed, 20)
    yard = tab.bounding_box(css(".yard"))
    tab.type("Direction", "30")
    expect tab.is_visible("Too near the board") and tab.bounding_box(css(".yard")) == yard
    expect_in_view(tab, phone, needed, 20)
    expect_fair_ground_in_view(tab, false)
    tab.click("Walk up")
    expect_fair_ground_in_view(tab, true)
    tab.click("Walk back")
  }
}

test "the first ball's throw is in view too, with the news of who placed the jack" {
  set_time_limit(120s)
  tab = open_match(new_match(), has_touch: each(false, true))
  tab.type("Distance", "2.5")
  tab.click("Throw the jack")
  wait_for_turn(tab)
  for phone in phones {
    expect_in_view(
      tab,
      phone,
      ".yard, .whose, {scores}, .standing, .controls button, .dial > *",
      28,
    )
  }
}

test "the longest measure is in view, and doesn't cover the jack" {
  set_time_limit(120s)
  tab = open_match(tenth_round(8), has_touch: each(false, true))
  game = tenth_round(8).replay()
  expect tab.count(css(".measure .hair")) == 4 and tab.is_visible("Next round")
  for phone in phones {
    expect_in_view(tab, phone, "{scores}, .measure :is(h2, li, button)", 15)
    (yard, measure) = (tab.bounding_box(css(".yard")), tab.bounding_box(css(".measure")))
    camera = framing.on_the_head(vec2(yard.width, yard.height), game)
    expect yard.y + camera.project(game.round.jack.point() - vec2(0.0, 0.2)).y < measure.y
    expect measure.y + measure.height < yard.y + yard.height
  }
}

test "all of New match is in view, with its warning" {
  set_time_limit(120s)
  tab = open_match(tenth_round(2), has_touch: each(false, true))
  tab.click("New match")
  for phone in phones {
    expect_in_view(tab, phone, "dialog :is(h2, button, .warning)", 10)

    // A dialog scrolls by itself, so being inside the window isn't enough.
    (dialog, start) = (tab.bounding_box(css("dialog")), tab.bounding_box("Start"))
    expect start.y + start.height < dialog.y + dialog.height
  }
}

test "the closing screen is in view, with no button on the picture, on a phone or anything larger" {
  set_time_limit(120s)
  tab = open_picture(has_touch: each(false, true))
  larger = [(820, 1180), (863, 695), (864, 696), (1024, 768), (1280, 800), (1366, 650), (900, 880)]
  for size in phones[..] + larger {
    expect_in_view(tab, size, "hgroup, #print, input, button", 8)
  }
}

test "End the round is in view with all that a throw needs, and the yard stays put as it goes" {
  set_time_limit(120s)
  saved = each(holding(5), with_lob(trailing(), 4.5, 7.3))
  tab = open_match(saved, has_touch: each(false, true))
  needed = ".yard, .whose, {scores}, .standing, .ending > *, .controls button, .dial > *"
  var yards = List<test_tabs.BoundingBox>()
  for phone in phones {
    expect_in_view(tab, phone, needed, 30)
    expect not tab.overflows_horizontally(css(".ending p"))
    yards.push(tab.bounding_box(css(".yard")))
  }

  tab.click("End the round")
  for i, phone in phones {
    expect_in_view(tab, phone, "{scores}, .standing, .measure :is(h2, li, button)", 13)
    expect tab.bounding_box(css(".yard")) == yards[i] and yards[i].height > 250.0
  }
}

test "a double click or tap on End the round can't land on the measure" {
  set_time_limit(120s)
  has_touch = each(false, true)
  tab = open_match(holding(6), has_touch: has_touch)
  for (width, height) in phones[..] + [(320, 568), (1280, 800)] {
    tab.resize(width, height)
    button = tab.bounding_box("End the round")
    if has_touch {
      for _ in 0..2 {
        tab.finger_down(css("main"), button.x + button.width / 2.0, button.y + 2.0)
        tab.finger_up()
      }
    } else {
      tab.double_click("End the round")
    }

    wait(1s)
    expect tab.texts(css(".measure h2")) == ["You score 2 points"]
    expect tab.texts(css(".points")) == ["2", "0"] and tab.is_visible("You kept 2 balls.")
    expect not tab.bounding_box(css(".measure")).overlaps(button)
    save_elsewhere(tab, holding(6))
    tab.click("Carry on here")
  }
}

test "the yard and the Throw button fit together in other windows too" {
  set_time_limit(120s)
  tab = open_match(older_save())
  for (width, height) in [(390, 760), (1366, 650), (820, 1180)] {
    tab.resize(width, height)
    button = tab.bounding_box("Throw")
    expect button.y + button.height <= F64(height) and not tab.overflows_horizontally(css("html"))
    expect tab.bounding_box(css(".yard")).height > 300.0
  }
}
