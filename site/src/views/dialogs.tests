import test_tabs { css, wait }
import ../helpers { open_match, reopen, saved_in }
import ../samples { holding, new_match, older_save, three_for_the_player }

with test_tabs

const warning = "This gives up the match that you're in, and rakes the yard."

test "a new match warns first, and backing out of it changes nothing" {
  set_time_limit(120s)
  tab = open_match(three_for_the_player(8))
  tab.click("New match")
  expect tab.is_visible(warning)
  tab.click(css(".neighbors button", showing: "Odile"))
  tab.click("Cancel")
  expect tab.texts(css(".tally h2")) == ["You", "Margot"]
    and tab.texts(css(".points")) == ["3", "0"]
  expect tab.texts(css("q")) == ["Yours, fair and square."]
}

test "a new match warns only from the jack's throw until the match is won" {
  set_time_limit(120s)
  tab = open_match(new_match(opponent: :odile, goal: 13))
  tab.click("New match")
  expect tab.is_visible("Start") and tab.count(css(".warning")) == 0
  tab.click("Cancel")
  tab.click("Throw the jack")
  tab.click("New match")
  expect tab.texts(css(".warning")) == [warning] and saved_in(tab).throws.is_empty()

  reopen(tab, holding(8, goal: 3))
  expect tab.is_visible("You win, 3 to 0")
  tab.click("New match")
  expect tab.is_visible("Start") and tab.count(css(".warning")) == 0
}

test "a new match drops a throw that's in the air or being lined up, and is saved" {
  set_time_limit(120s)
  is_in_air = each(true, false)
  tab = open_match(older_save())
  tab.click("Throw")
  if not is_in_air {
    tab.reload()
    wait(1s)
    expect tab.is_visible("Margot reads the ground…")
  }

  tab.click("New match")
  tab.click(css(".neighbors button", showing: "Lucien"))
  tab.click("First to 3")
  tab.click("Start")
  wait(5s)
  expect tab.texts(css(".best")) == ["None thrown", "None thrown"]
  expect tab.is_enabled("Throw the jack")
  tab.reload()
  expect tab.texts(css(".tally h2")) == ["You", "Lucien"]
    and tab.texts(css("q")) == ["Hold my glass."]
  expect tab.texts(css(".progress"))[0].equals_no_case_ascii("Round 1 · first to 3")
}

test "a new match is played in another yard" {
  set_time_limit(120s)
  tab = open_match(older_save())
  tab.click("New match")
  tab.click("Start")
  expect saved_in(tab).seed != 7
}

test "the help says what by a hair means, how the jack comes into play, and how to end a round" {
  set_time_limit(120s)
  tab = open_match(older_save())
  tab.click("Help")
  expect tab.has_text(css("dialog"), "A ball counts “by a hair” when it's closer by so little")
  expect tab.has_text(css("dialog"), "If it misses, the other side places it by hand")
  expect tab.has_text(css("dialog"), "has thrown all four, “End the round” brings the measure")
  expect tab.has_text(css("dialog"), "as long as you hold at least one point")
}
