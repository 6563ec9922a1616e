// Ending a round early, from the offer to the closing screen.
import json
import test_tabs { css, wait }
import ./helpers { is_ending_offered, open_match, racks, reopen, saved_in, wait_for_turn }
import ./rules/diary
import ./samples { hidden_jack, holding, neck_and_neck, spots, tenth_round, trailing, with_lob }

with test_tabs

const end = "End the round"

test "ending a round brings the measure at once, and the kept balls stay until the next" {
  set_time_limit(120s)
  tab = open_match(holding(5))
  yard = tab.name_of(css(".yard"))
  expect tab.texts(css(".ending p")) == ["You hold 1 point"]
  tab.click("Walk up")
  tab.click(end)
  expect tab.texts(css(".measure h2")) == ["You score 1 point"]
  expect tab.texts(css(".measure .player")) == ["36.2 cm"]
  expect tab.texts(css(".measure .neighbor")) == ["74.1 cm"]
  expect tab.texts(css(".standing p")) == ["You kept 3 balls."] and not is_ending_offered(tab)
  expect racks(tab) == ("3 balls left", "0 balls left") and tab.count(css(".player .thrown")) == 1
  expect tab.texts(css(".points")) == ["1", "0"] and tab.name_of(css(".yard")) == yard

  tab.click("Next round")
  wait(2s)
  expect tab.texts(css(".progress"))[0].equals_no_case_ascii("Round 2 · first to 7")
  expect tab.is_visible("Your jack to throw")
    and tab.is_visible("Walk up")
    and not is_ending_offered(tab)
  expect racks(tab) == ("4 balls left", "4 balls left") and tab.texts(css(".points")) == ["1", "0"]
}

test "it isn't offered until the neighbor's last ball has stopped" {
  set_time_limit(120s)
  tab = open_match(hidden_jack(4))
  expect tab.is_visible("Margot throws…") and not is_ending_offered(tab)
  reopen(tab, hidden_jack(4))
  expect tab.is_visible("Margot reads the ground…") and not is_ending_offered(tab)
  wait_for_turn(tab)
  expect tab.is_enabled(end)

  mine = open_match(tenth_round(2))
  expect mine.is_enabled("Throw") and not is_ending_offered(mine)
}

test "the player may throw on, and end the round once that ball has stopped" {
  set_time_limit(120s)
  tab = open_match(holding(5))
  tab.press("space")
  expect tab.is_visible("You throw…") and not is_ending_offered(tab)
  wait_for_turn(tab)
  tab.click(end)
  expect tab.is_visible("You kept 2 balls.")
}

test "ending a round can win the match, and the closing screen counts only the thrown balls" {
  set_time_limit(120s)
  (thrown, words) = each((7, "You kept 1 ball."), (8, "Every ball has been thrown."))
  tab = open_match(holding(thrown, goal: 3))
  if thrown == 7 {
    wait(10s)
    expect tab.is_visible("You hold 3 points") and tab.is_enabled("Throw")
    tab.click(end)
  }

  expect tab.texts(css(".standing")) == ["You win, 3 to 0 {words}"] and not is_ending_offered(tab)
  tab.click("See the yard")
  expect tab.name_of(css("#print")) == "You 3, Margot 0 · {thrown} throws in 1 round"
}

test "a player who lies farther has to throw, and can end the round once they've taken the lead" {
  set_time_limit(120s)
  tab = open_match(trailing())
  expect tab.texts(css(".best")) == ["Best 36.2 cm", "Best 21.8 cm"]
  expect tab.is_enabled("Throw") and not is_ending_offered(tab)
  reopen(tab, with_lob(trailing(), 0.0, 5.0))
  expect tab.is_enabled("Throw") and not is_ending_offered(tab)

  reopen(tab, with_lob(trailing(), 4.5, 7.3))
  expect tab.texts(css(".best")) == ["Best 61.2 cm", "Best 77.8 cm"]
  expect tab.texts(css(".ending p")) == ["You hold 1 point"]
  tab.click(end)
  expect tab.texts(css(".points")) == ["1", "0"] and tab.is_visible("You kept 2 balls.")
}

test "the offer goes when a later ball loses the lead" {
  set_time_limit(120s)
  tab = open_match(holding(5))
  expect tab.is_enabled(end)
  reopen(tab, with_lob(holding(5), 5.0, 7.3))
  expect saved_in(tab).replay().round.leader() == :neighbor
  expect tab.is_enabled("Throw") and not is_ending_offered(tab)
}

test "a round can't be ended in a dead heat, and can with the least of leads" {
  set_time_limit(120s)
  expect spots(neck_and_neck(true))[..3] == [(2000, 6000), (2107, 6000), (1893, 6000)]
  tab = open_match(neck_and_neck(true))
  expect tab.is_enabled("Throw") and not is_ending_offered(tab)

  expect spots(neck_and_neck(false))[..3] == [(2000, 6000), (2107, 6000), (1892, 6000)]
  reopen(tab, neck_and_neck(false))
  expect tab.texts(css(".ending p")) == ["You hold 1 point"]
  tab.click(end)
  expect tab.texts(css(".points")) == ["1", "0"]
}
