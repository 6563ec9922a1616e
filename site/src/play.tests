import random
import test_tabs { BrowserTab, becomes_true, css, open_blank_tab, wait }
import vectors { vec2 }
import ./commentary
import ./helpers { open_another_tab, open_match, save_elsewhere, saved_in, wait_for_turn }
import ./rules/aim
import ./rules/jack_plan
import ./samples {
  hidden_jack, holding, luciens_miss, new_match, older_save, three_for_the_neighbor,
  three_for_the_player,
}

with test_tabs

// The steadiest hand that could have made this of the throw, where the player's is 1.
fn shake_shown(intended: Launch, thrown: Launch) -> F64 {
  expect (thrown.loft, thrown.backspin) == (intended.loft, intended.backspin)
  turn = (thrown.direction - intended.direction).abs() / 1.2
  error = (thrown.speed / intended.speed - 1.0).abs() / 0.014
  max(turn, error) / (0.45 + F64(intended.loft) / 45.0)
}

test "each side throws what it meant to, as well as its own hand can" {
  set_time_limit(5m)
  (who, least, most) =
    each((Neighbor.lucien, 3.4, 7.0), (Neighbor.margot, 1.2, 3.4), (Neighbor.odile, 0.3, 1.2))
  tab = open_match(older_save(opponent: who))
  var ours = List<F64>(), theirs = List<F64>()
  for i in 0..8 {
    before = saved_in(tab).replay()
    if before.phase() == :aiming(:player) {
      tab.click("Throw")
      ours.push(shake_shown(aim.Aim(:roll, vec2(2.3, 4.5)).launch(), saved_in(tab).throws[i]))
    } else {
      wait(2s)
      theirs.push(shake_shown(who.plan_for(before).launch, saved_in(tab).throws[i]))
    }

    tab.reload()  // This is quicker than watching the ball roll.
  }

  // A test's random numbers are the same on every run, so the lower limits aren't left to luck.
  expect 0.3 < (ours.max() else 0.0) < 1.001
  expect least + 0.001 < (theirs.max() else 0.0) < most + 0.001
  expect ours[0] != ours[1] and theirs[0] != theirs[1]
}

test "each side rolls the jack with the shake of its own Roll" {
  set_time_limit(5m)
  (side, least, most) = each((Side.player, 0.3, 1.0), (Side.neighbor, 3.4, 7.0))
  lost = Diary { ..three_for_the_neighbor(), opponent: :lucien }
  var before = lost.replay(), shakes = List<F64>()
  before.next_round()
  tab = open_match(older_save())
  for _ in 0..4 {
    save_elsewhere(tab, if side == :player { new_match() } else { lost })
    tab.click("Carry on here")
    tab.click(if side == :player { "Throw the jack" } else { "Next round" })
    expect becomes_true(5s, () => not saved_in(tab).openings.is_empty())
    intended = match side {
      :player => aim.Aim(:roll, vec2(2.0, 6.0)).launch()
      :neighbor => jack_plan.throw_for(:lucien, before)
    }

    shakes.push(shake_shown(intended, saved_in(tab).openings[0].launch))
  }

  expect least < (shakes.max() else 0.0) < most + 0.001
}

test "a neighbor who has scored opens the next round, and the player can't throw first" {
  set_time_limit(120s)
  tab = open_match(three_for_the_neighbor())
  expect tab.texts(css(".points")) == ["0", "3"]
  tab.click("Next round")
  wait(2s)
  tab.press("space")
  expect tab.is_visible("Margot's jack to throw") and saved_in(tab).openings.is_empty()
  wait(2s)
  tab.press("space")
  expect tab.is_visible("Margot's jack rolls…") and saved_in(tab).throws.size == 8
  expect becomes_true(10s, () => tab.is_visible("Margot throws…"))
  expect saved_in(tab).throws.size == 9 and saved_in(tab).openings.size == 1
}

test "a new match is played in another yard" {
  set_time_limit(120s)
  tab = open_match(older_save())
  tab.click("New match")
  tab.click("Start")
  expect saved_in(tab).seed != 7
}

test "a glance at a tab that was left in mid-throw doesn't wipe out the match that's gone on" {
  set_time_limit(120s)
  tab = open_match(older_save())
  tab.click("Throw")
  tab.hide()
  later = older_save(throws: List.filled(12, saved_in(tab).throws[0]))
  save_elsewhere(tab, later)
  tab.show()
  wait(10s)
  expect saved_in(tab).throws.size == 12
}

fn expect_to_go_on_from(now: Diary, kept: Diary) {
  expect now.seed == kept.seed and now.throws.size >= kept.throws.size
  expect now.throws[..kept.throws.size] == kept.throws
  expect now.endings[..kept.endings.size] == kept.endings
  for i, earlier in kept.openings {
    expect now.openings[i].launch == earlier.launch
    expect earlier.placed is none or now.openings[i] == earlier
  }
}

test "whatever is done in several tabs, no saved throw or ending is ever lost or taken back" {
  set_time_limit(10m)
  first = each(older_save(), new_match(), luciens_miss(), holding(5))
  tabs = [open_match(first), open_match(first), open_match(first)]
  for tab in tabs { tab.resize(480, 320) }
  var rng = random.new(1), kept = saved_in(tabs[0])
  for _ in 0..30 {
    tab = tabs[rng.below(tabs.size)]
    match rng.below(5) {
      0 => tab.reload()
      1 => wait(2s)
      2 | 3 if tab.is_visible("End the round") => tab.click("End the round")
      else => tab.press("space")
    }

    now = saved_in(tab)
    expect_to_go_on_from(now, kept)
    kept = now
  }

  // Tabs that refused every throw would lose nothing too.
  expect kept.throws.size + kept.openings.size >= first.throws.size + 4
  if first == holding(5) { expect not kept.endings.is_empty() }
}

test "a frozen tab, which didn't hear of a save, still doesn't throw over it" {
  set_time_limit(120s)
  tab = open_match(older_save())
  later = three_for_the_player(5)
  save_elsewhere(tab, later, is_heard: false)
  tab.click("Throw")
  expect saved_in(tab) == later
  tab.click("Carry on here")
  expect tab.is_visible("Margot has no balls left.") and tab.is_enabled("Throw")
}

test "a tab that can't save plays on, and isn't taken to be behind its own old save" {
  set_time_limit(120s)
  tab = open_match(older_save())
  tab.set_storage_full(true)
  if each(false, true) {
    tab.click("New match")
    tab.click("Start")
    wait(2s)
    tab.click("Throw the jack")
    wait_for_turn(tab)
  }

  tab.click("Throw")
  wait_for_turn(tab)
  expect saved_in(tab) == older_save()
  expect tab.is_visible("Your changes couldn't be saved on this device.")
  tab.set_storage_full(false)
  tab.click("Throw")
  expect saved_in(tab).throws.size >= 3
}

// The player leads after five throws, and the sixth couldn't be saved. There's room again now.
fn with_an_unsaved_throw() -> BrowserTab {
  tab = open_match(holding(5))
  tab.set_storage_full(true)
  tab.click("Throw")
  wait_for_turn(tab)
  tab.set_storage_full(false)
  expect saved_in(tab) == holding(5) and tab.count(css(".thrown")) == 6
  tab
}

test "a tab whose save has failed stops when another plays, and carries on from what's saved" {
  set_time_limit(120s)
  first = with_an_unsaved_throw()
  second = open_another_tab()
  expect second.count(css(".thrown")) == 5 and first.is_enabled("End the round")
  second.click("End the round")
  expect first.is_disabled("Throw") and not first.is_visible("End the round")
  expect first.is_visible("Carry on here")

  second.click("Next round")
  wait(2s)
  second.click("Throw the jack")
  wait_for_turn(second)
  first.click("Carry on here")
  expect first.name_of(css(".yard")) == second.name_of(css(".yard"))
  expect first.texts(css(".points")) == ["1", "0"]

  first.click("Throw")
  for tab in [first, second] {
    tab.reload()
    expect tab.texts(css(".progress"))[0].equals_no_case_ascii("Round 2 · first to 7")
    expect tab.texts(css(".points")) == ["1", "0"] and tab.count(css(".player .thrown")) == 1
  }

  expect saved_in(first).replay().scored_rounds[0].balls.size == 5
}

test "if no other tab has played, the next save that succeeds holds the unsaved throw too" {
  set_time_limit(120s)
  tab = with_an_unsaved_throw()
  if each(false, true) { open_another_tab().close() }
  tab.click("Throw")
  tab.reload()
  expect saved_in(tab).throws.size == 7 and tab.count(css(".thrown")) == 7
}

fn expect_to_show_whats_saved(tab: BrowserTab) {
  stored = saved_in(tab)
  played = stored.replay()
  expect tab.name_of(css(".yard")) == "The yard. {commentary.scene(played, stored.opponent.label)}"
  expect tab.texts(css(".points")) == Side.all.map(side => "{played.score(side)}")
}

test "whichever move went unsaved, and whether or not the tab hears of it, another's play is kept" {
  set_time_limit(10m)
  (first, move) = each(
    (new_match(), "Throw the jack"),
    (luciens_miss(), "Place the jack"),
    (holding(5), "Throw"),
    (holding(5), "End the round"),
    (three_for_the_neighbor(), "Next round"),
    (holding(5), "New match"),
  )
  tab = open_match(first)
  tab.resize(480, 320)
  tab.set_storage_full(true)
  tab.click(move)
  if move == "New match" { tab.click("Start") }
  expect becomes_true(10s, () => tab.is_visible("Your changes couldn't be saved on this device."))
  tab.set_storage_full(false)

  (theirs, is_heard) = (hidden_jack(5), each(true, false))
  save_elsewhere(tab, theirs, is_heard: is_heard)
  if is_heard { expect tab.is_visible("Carry on here") }
  for _ in 0..20 {
    if tab.is_visible("Carry on here") { break }
    tab.press("space")
    wait(1s)
  }

  expect saved_in(tab) == theirs
  tab.click("Carry on here")
  expect_to_show_whats_saved(tab)
  wait(2s)
  tab.click("Throw")
  expect_to_go_on_from(saved_in(tab), theirs)
  expect saved_in(tab).throws.size == 6
}

test "as storage fills and empties, each save stops the other tab, which carries on from it" {
  set_time_limit(10m)
  tabs = [open_match(holding(5)), open_another_tab()]
  for tab in tabs { tab.resize(480, 320) }
  var rng = random.new(each(1, 2)), kept = saved_in(tabs[0]), saves = 0, carried_on = 0
  for _ in 0..30 {
    tab = tabs[rng.below(tabs.size)]
    tab.set_storage_full(rng.chance(0.4))
    if tab.is_visible("Carry on here") {
      tab.click("Carry on here")
      expect_to_show_whats_saved(tab)
      carried_on += 1
    } else if tab.is_visible("End the round") and rng.chance(0.5) {
      tab.press_in("End the round", "enter")
    } else {
      tab.press("space")
      wait(2s)
    }

    now = saved_in(tab)
    expect_to_go_on_from(now, kept)
    if now != kept {
      expect tabs.count(it => it.is_visible("Carry on here")) == 1
      saves += 1
    }

    kept = now
  }

  // Tabs that refused every throw would lose nothing too.
  expect saves >= 3 and carried_on >= 2
}
