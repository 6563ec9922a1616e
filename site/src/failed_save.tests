// A tab whose save has failed plays on, until another tab saves first.
import random
import test_tabs { BrowserTab, becomes_true, css, wait }
import ./commentary
import ./helpers {
  expect_to_go_on_from, open_another_tab, open_match, save_elsewhere, saved_in, wait_for_turn,
}
import ./rules/round { Side }
import ./samples {
  hidden_jack, holding, luciens_miss, new_match, older_save, three_for_the_neighbor,
}

with test_tabs

test "a tab that can't save plays on, and isn't taken to be behind its own old save" {
  set_time_limit(120s)
  tab = open_match(older_save())
  tab.set_storage_full(true)
  if each(false, true) {
    tab.click("New match")
    tab.click("Start")
    wait(2s)
    tab.click("Throw the jack")
    wait_for_turn(tab)
  }

  tab.click("Throw")
  wait_for_turn(tab)
  expect saved_in(tab) == older_save()
  expect tab.is_visible("Your changes couldn't be saved on this device.")
  tab.set_storage_full(false)
  tab.click("Throw")
  expect saved_in(tab).throws.size >= 3
}

// The player leads after five throws, and the sixth couldn't be saved. There's room again now.
fn with_an_unsaved_throw() -> BrowserTab {
  tab = open_match(holding(5))
  tab.set_storage_full(true)
  tab.click("Throw")
  wait_for_turn(tab)
  tab.set_storage_full(false)
  expect saved_in(tab) == holding(5) and tab.count(css(".thrown")) == 6
  tab
}

test "a tab whose save has failed stops when another plays, and carries on from what's saved" {
  set_time_limit(120s)
  first = with_an_unsaved_throw()
  second = open_another_tab()
  expect second.count(css(".thrown")) == 5 and first.is_enabled("End the round")
  second.click("End the round")
  expect first.is_disabled("Throw") and not first.is_visible("End the round")
  expect first.is_visible("Carry on here")

  second.click("Next round")
  wait(2s)
  second.click("Throw the jack")
  wait_for_turn(second)
  first.click("Carry on here")
  expect first.name_of(css(".yard")) == second.name_of(css(".yard"))
  expect first.texts(css(".points")) == ["1", "0"]

  first.click("Throw")
  for tab in [first, second] {
    tab.reload()
    expect tab.texts(css(".progress"))[0].equals_no_case_ascii("Round 2 · first to 7")
    expect tab.texts(css(".points")) == ["1", "0"] and tab.count(css(".player .thrown")) == 1
  }

  expect saved_in(first).replay().scored_rounds[0].balls.size == 5
}

test "if no other tab has played, the next save that succeeds holds the unsaved throw too" {
  set_time_limit(120s)
  tab = with_an_unsaved_throw()
  if each(false, true) { open_another_tab().close() }
  tab.click("Throw")
  tab.reload()
  expect saved_in(tab).throws.size == 7 and tab.count(css(".thrown")) == 7
}

fn expect_to_show_whats_saved(tab: BrowserTab) {
  stored = saved_in(tab)
  played = stored.replay()
  expect tab.name_of(css(".yard")) == "The yard. {commentary.scene(played, stored.opponent.label)}"
  expect tab.texts(css(".points")) == Side.all.map(side => "{played.score(side)}")
}

test "whichever move went unsaved, and whether or not the tab hears of it, another's play is kept" {
  set_time_limit(10m)
  (first, move) = each(
    (new_match(), "Throw the jack"),
    (luciens_miss(), "Place the jack"),
    (holding(5), "Throw"),
    (holding(5), "End the round"),
    (three_for_the_neighbor(), "Next round"),
    (holding(5), "New match"),
  )
  tab = open_match(first)
  tab.resize(480, 320)
  tab.set_storage_full(true)
  tab.click(move)
  if move == "New match" { tab.click("Start") }
  expect becomes_true(10s, () => tab.is_visible("Your changes couldn't be saved on this device."))
  tab.set_storage_full(false)

  (theirs, is_heard) = (hidden_jack(5), each(true, false))
  save_elsewhere(tab, theirs, is_heard: is_heard)
  if is_heard { expect tab.is_visible("Carry on here") }
  for _ in 0..20 {
    if tab.is_visible("Carry on here") { break }
    tab.press("space")
    wait(1s)
  }

  expect saved_in(tab) == theirs
  tab.click("Carry on here")
  expect_to_show_whats_saved(tab)
  wait(2s)
  tab.click("Throw")
  expect_to_go_on_from(saved_in(tab), theirs)
  expect saved_in(tab).throws.size == 6
}

test "as storage fills and empties, each save stops the other tab, which carries on from it" {
  set_time_limit(10m)
  tabs = [open_match(holding(5)), open_another_tab()]
  for tab in tabs { tab.resize(480, 320) }
  var rng = random.new(each(1, 2)), kept = saved_in(tabs[0]), saves = 0, carried_on = 0
  for _ in 0..30 {
    tab = tabs[rng.below(tabs.size)]
    tab.set_storage_full(rng.chance(0.4))
    if tab.is_visible("Carry on here") {
      tab.click("Carry on here")
      expect_to_show_whats_saved(tab)
      carried_on += 1
    } else if tab.is_visible("End the round") and rng.chance(0.5) {
      tab.press_in("End the round", "enter")
    } else {
      tab.press("space")
      wait(2s)
    }

    now = saved_in(tab)
    expect_to_go_on_from(now, kept)
    if now != kept {
      expect tabs.count(it => it.is_visible("Carry on here")) == 1
      saves += 1
    }

    kept = now
  }

  // Tabs that refused every throw would lose nothing too.
  expect saves >= 3 and carried_on >= 2
}
