// What a reload brings back, and what becomes of a save that's old or broken.
import json
import test_tabs { becomes_true, css, wait }
import ./commentary
import ./helpers {
  aim_at, darkest_across_path, expect_second_round_to_come_back, open_match, racks, saved_in,
  wait_for_turn,
}
import ./rules/diary { Diary, Opening }
import ./rules/yard { Spot }
import ./samples {
  close_call, holding, luciens_miss, new_match, older_save, roll_of, spots, trailing,
}

with test_tabs

const old_match: Str = embed "rules/golden/old_match.json"
const jack_match: Str = embed "rules/golden/jack_match.json"

test "a reload keeps the dents, and can't take back a throw that's in the air" {
  set_time_limit(120s)
  tab = open_match(older_save())
  before = darkest_across_path(tab)
  tab.click("Throw")
  tab.reload()
  wait(1s)
  expect tab.is_disabled("Throw") and darkest_across_path(tab) < before - 20
}

test "a reload while the jack rolls gives no second throw" {
  set_time_limit(120s)
  tab = open_match(new_match(opponent: :odile))
  aim_at(tab, "0", "2.5")
  tab.click("Throw the jack")
  thrown = saved_in(tab)
  tab.reload()
  expect tab.texts(css(".standing h2")) == ["Too short"] and tab.is_disabled("Throw the jack")
  wait_for_turn(tab)
  expect saved_in(tab).openings.map(it => it.launch) == [thrown.openings[0].launch]
  expect saved_in(tab).replay().ground == thrown.replay().ground
}

// The page runs as JavaScript, and the rules' own tests don't.
test "an old save comes back on the page with the rounds and the measure that it always had" {
  set_time_limit(120s)
  tab = open_match(json.decode<Diary>(old_match))
  expect tab.texts(css(".standing h2")) == ["Odile wins, 9 to 1"]
  expect tab.texts(css(".points")) == ["1", "9"]
  expect tab.texts(css(".history li")) == ["+2", "+1", "+4", "+3"]
  expect tab.texts(css(".history .neighbor")) == ["+2", "+4", "+3"]
  expect tab.texts(css(".measure .neighbor.counts")) == ["12.8 cm", "16.7 cm", "21.0 cm"]
  expect tab.texts(css(".measure .player")) == ["23.4 cm"]
}

test "a save with thrown jacks comes back on the page just as the rules replay it" {
  set_time_limit(120s)
  saved = json.decode<Diary>(jack_match)
  tab = open_match(saved)
  expect tab.texts(css(".points")) == ["1", "4"]
  expect tab.name_of(css(".yard")) == "The yard. {commentary.scene(saved.replay(), "Odile")}"
}

test "an older save opens as it did, and goes on with a jack that's mine to throw" {
  set_time_limit(120s)
  expect spots(close_call(2)) == [(2384, 5874), (2668, 5842), (2099, 5845)]
  tab = open_match(close_call(8))
  expect tab.texts(css(".measure h2")) == ["You score 1 point"] and tab.count(css(".whose")) == 0
  tab.press("space")
  wait(300ms)
  tab.press("space")
  wait(2s)
  expect tab.texts(css(".progress"))[0].equals_no_case_ascii("Round 2 · first to 7")
  expect tab.is_visible("Your jack to throw") and saved_in(tab) == close_call(8)

  tab.press("space")
  wait_for_turn(tab)
  tab.press("space")
  expect becomes_true(10s, () => tab.is_visible("Margot reads the ground…"))
  played = (tab.name_of(css(".yard")), tab.texts(css(".tally, .history")))
  tab.reload()
  expect (tab.name_of(css(".yard")), tab.texts(css(".tally, .history"))) == played
  expect saved_in(tab).replay().scored_rounds == close_call(8).replay().scored_rounds
}

test "a round of an older save can be ended, and the next jack is the opener's to throw" {
  set_time_limit(120s)
  older = older_save(throws: holding(5).throws)
  expect spots(older)[0] == (2384, 5874)
  tab = open_match(older_save())
  tab.store(:local, "match", `{"seed":7,"throws":` + json.encode(older.throws) + "}")
  tab.reload()
  tab.click("End the round")
  tab.reload()
  expect tab.texts(css(".measure :is(h2, li)")) == ["You score 1 point", "30.5 cm", "72.8 cm"]
  expect_second_round_to_come_back(tab)
}

test "a save with a round that the player ended while trailing opens as it was, and plays on" {
  set_time_limit(120s)
  tab = open_match(Diary { ..trailing(), endings: [5] })
  expect tab.texts(css(".standing")) == ["Margot scores 1 point You kept 3 balls."]
  expect tab.texts(css(".points")) == ["0", "1"]
  tab.click("Next round")
  expect tab.is_visible("Margot's jack to throw")
  expect becomes_true(60s, () => tab.is_enabled("Throw") or tab.is_visible("Place the jack"))

  played = (tab.name_of(css(".yard")), tab.texts(css(".scoreboard, .history")))
  tab.reload()
  expect (tab.name_of(css(".yard")), tab.texts(css(".scoreboard, .history"))) == played
  expect tab.texts(css(".history .neighbor")) == ["+1"] and saved_in(tab).openings.size == 2
}

test "a saved round that I ended while trailing can have won Margot the match" {
  set_time_limit(120s)
  tab = open_match(Diary { ..trailing(), goal: 1, endings: [5] })
  expect tab.texts(css(".standing")) == ["Margot wins, 1 to 0 You kept 3 balls."]
  expect tab.texts(css("q")) == ["Mine, I think."]
  tab.click("See the yard")
  expect tab.name_of(css("#print")) == "You 0, Margot 1 · 5 throws in 1 round"
}

test "a saved match that's been damaged gives way to a new one" {
  set_time_limit(120s)
  tab = open_match(older_save())
  tab.store(
    :local,
    "match",
    `{"seed":1,"throws":[{"direction":0,"speed":900,"loft":9,"backspin":0}]}`,
  )
  tab.reload()
  wait(2s)
  expect tab.is_enabled("Throw the jack")
}

test "a save that's been cut short gives way to a new match, and stays until the jack is thrown" {
  set_time_limit(120s)
  saved = Diary { ..holding(5, goal: 13), opponent: :odile }
  (tab, whole) = (open_match(saved), json.encode(saved))
  cut = whole[..whole.size - 20]
  tab.store(:local, "match", cut)
  tab.reload()
  wait(2s)
  expect tab.texts(css(".tally h2")) == ["You", "Margot"] and tab.is_visible("Your jack to throw")
  expect tab.texts(css(".progress"))[0].equals_no_case_ascii("Round 1 · first to 7")
  expect tab.stored(:local, "match") == cut
  tab.click("Throw the jack")
  expect saved_in(tab).openings.size == 1 and saved_in(tab).throws.is_empty()
}

test "a save whose jack was placed unfairly, or after a fair throw, gives way to a new match" {
  set_time_limit(120s)
  var broken = luciens_miss()
  broken.openings[0] = each(
    Opening { ..broken.openings[0], placed: Spot { x: 499, y: 6000 } },
    Opening { launch: roll_of(5.5), placed: Spot { x: 2868, y: 5424 } },
  )
  tab = open_match(broken)
  expect tab.texts(css(".points")) == ["0", "0"]
  tab.click("Throw the jack")
  expect saved_in(tab).throws.is_empty() and saved_in(tab).replay().round_number() == 1
}

test "a save with a round that was ended too soon gives way to a new match" {
  set_time_limit(120s)
  tab = open_match(Diary { ..holding(4), endings: [4] })
  expect tab.is_enabled("Throw the jack") and tab.texts(css(".points")) == ["0", "0"]
  expect racks(tab) == ("4 balls left", "4 balls left")
}
