// There's one match for all of a browser's tabs, and none of them saves over another's play.
import random
import test_tabs { css, wait }
import ./helpers {
  aim_at, expect_second_round_to_come_back, expect_to_go_on_from, is_ending_offered, open_match,
  save_elsewhere, saved_in,
}
import ./samples { holding, luciens_miss, new_match, older_save, three_for_the_player }

with test_tabs

test "a tab that another has got ahead of says so, and can carry on from there" {
  set_time_limit(120s)
  first = open_match(older_save())
  second = open_match(older_save(seed: 8))
  second.click("Throw")
  second.hide()
  expect first.is_disabled("Throw") and first.is_visible("Play has gone on in another tab")
  first.click("New match")
  expect first.is_visible("This replaces the match in your other tab, and rakes the yard.")
  first.click("Cancel")

  first.click("Carry on here")
  wait(2s)
  saved = saved_in(first)
  expect saved.seed == 8 and saved.throws.size == 2 and first.is_visible("Margot throws…")
  second.show()
  expect second.is_visible("Play has gone on in another tab")
}

test "a placing survives a reload, and a second tab that was waiting to place can't" {
  set_time_limit(120s)
  second = open_match(luciens_miss())
  first = open_match(luciens_miss())
  first.reload()
  expect first.is_enabled("Place the jack") and second.is_enabled("Place the jack")
  aim_at(first, "10", "5")
  first.click("Place the jack")
  first.reload()
  expect first.name_of(css(".yard")) == "The yard. The jack: 5.00 m, 10.0° right."
  expect second.is_disabled("Place the jack")
  second.click("Carry on here")
  expect second.name_of(css(".yard")) == first.name_of(css(".yard"))
}

test "a reload brings back the measure, and a tab that was waiting has to carry on from there" {
  set_time_limit(120s)
  (tab, other) = (open_match(holding(5)), open_match(holding(5)))
  expect other.is_enabled("End the round")
  tab.click("End the round")
  tab.reload()
  wait(2s)
  expect tab.texts(css(".measure h2")) == ["You score 1 point"] and tab.is_disabled("Throw")
  expect tab.texts(css(".points")) == ["1", "0"] and tab.is_visible("You kept 3 balls.")

  expect other.is_disabled("Throw") and not is_ending_offered(other)
  other.click("Carry on here")
  expect other.texts(css(".points")) == ["1", "0"] and other.is_visible("You kept 3 balls.")
  other.close()
  expect_second_round_to_come_back(tab)
}

test "a glance at a tab that was left in mid-throw doesn't wipe out the match that's gone on" {
  set_time_limit(120s)
  tab = open_match(older_save())
  tab.click("Throw")
  tab.hide()
  later = older_save(throws: List.filled(12, saved_in(tab).throws[0]))
  save_elsewhere(tab, later)
  tab.show()
  wait(10s)
  expect saved_in(tab).throws.size == 12
}

test "a frozen tab, which didn't hear of a save, still doesn't throw over it" {
  set_time_limit(120s)
  tab = open_match(older_save())
  later = three_for_the_player(5)
  save_elsewhere(tab, later, is_heard: false)
  tab.click("Throw")
  expect saved_in(tab) == later
  tab.click("Carry on here")
  expect tab.is_visible("Margot has no balls left.") and tab.is_enabled("Throw")
}

test "a frozen tab, which didn't hear of a save, neither throws the jack nor places it" {
  set_time_limit(120s)
  (saved, button) = each((new_match(), "Throw the jack"), (luciens_miss(), "Place the jack"))
  tab = open_match(saved)
  save_elsewhere(tab, new_match(seed: 8), is_heard: false)
  tab.click(button)
  expect saved_in(tab) == new_match(seed: 8) and tab.is_visible("Carry on here")
}

test "a frozen tab, which didn't hear of a later throw, doesn't end the round over it" {
  set_time_limit(120s)
  tab = open_match(holding(5))
  save_elsewhere(tab, holding(6), is_heard: false)
  tab.click("End the round")
  expect saved_in(tab) == holding(6) and tab.texts(css(".points")) == ["0", "0"]
  tab.click("Carry on here")
  expect tab.is_visible("You hold 2 points")
}

test "turning the sound off in one tab turns it off in another, which isn't behind for that" {
  set_time_limit(120s)
  (first, second) = (open_match(holding(5)), open_match(holding(5)))
  expect first.attribute("Sound", "aria-pressed") == "true"
  second.click("Sound")
  expect first.attribute("Sound", "aria-pressed") == "false"
  expect not first.is_visible("Carry on here") and first.is_enabled("End the round")
}

test "a tab isn't behind a save that has been removed, and its next throw saves the whole match" {
  set_time_limit(120s)
  (first, second) = (open_match(holding(5)), open_match(holding(5)))
  first.store(:local, "match", none)
  expect not first.is_visible("Carry on here") and first.is_enabled("Throw")
  first.click("Throw")
  saved = saved_in(first)
  expect saved.openings == holding(5).openings
  expect saved.throws.size == 6 and saved.throws[..5] == holding(5).throws
  expect second.is_visible("Carry on here")
}

test "whatever is done in several tabs, no saved throw or ending is ever lost or taken back" {
  set_time_limit(10m)
  first = each(older_save(), new_match(), luciens_miss(), holding(5))
  tabs = [open_match(first), open_match(first), open_match(first)]
  for tab in tabs { tab.resize(480, 320) }
  var rng = random.new(1), kept = saved_in(tabs[0])
  for _ in 0..30 {
    tab = tabs[rng.below(tabs.size)]
    match rng.below(5) {
      0 => tab.reload()
      1 => wait(2s)
      2 | 3 if tab.is_visible("End the round") => tab.click("End the round")
      else => tab.press("space")
    }

    now = saved_in(tab)
    expect_to_go_on_from(now, kept)
    kept = now
  }

  // Tabs that refused every throw would lose nothing too.
  expect kept.throws.size + kept.openings.size >= first.throws.size + 4
  if first == holding(5) { expect not kept.endings.is_empty() }
}
