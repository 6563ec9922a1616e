// Throwing and placing the jack, on the page.
import test_tabs { BrowserTab, becomes_true, css, wait }
import ./helpers { aim_at, open_match, readings, save_elsewhere, saved_in, wait_for_turn }
import ./samples { luciens_miss, new_match, older_save, spots, three_for_the_player }

with test_tabs

fn headline(tab: BrowserTab) -> Text { tab.texts(css(".standing h2"))[0] }
fn detail(tab: BrowserTab) -> Text { tab.texts(css("[role=status].standing p"))[0] }
fn warnings(tab: BrowserTab) -> List<Text> { tab.texts(css("[role=status].jack-advice strong")) }

fn is_jack_of(tab: BrowserTab, owner: Str) -> Bool {
  tab.texts(css(".whose")).map(it => it.lower_ascii()) == ["{owner} jack".lower_ascii()]
}

fn expect_no_ball_thrown(tab: BrowserTab) {
  expect tab.texts(css(".best")) == ["None thrown", "None thrown"]
  expect tab.count(css(".rack .ball:not(.thrown)")) == 8
}

test "a new match begins with my jack, and a fair throw of it costs no ball" {
  set_time_limit(120s)
  tab = open_match(older_save())
  tab.click("Lob")
  tab.press("w")
  ball_aim = readings(tab)
  tab.click("New match")
  tab.click("Start")
  wait(2s)
  expect headline(tab) == "Your jack to throw" and warnings(tab).is_empty()
  expect is_jack_of(tab, "Your")
  expect tab.name_of(css(".yard")).starts_with("The yard. Your jack is in hand. The chalked")

  // The keys for a ball's loft, backspin and kind do nothing to either aim.
  for key in ["4", "s", "d", "right", "left", "up", "down"] { tab.press(key) }
  expect readings(tab) == ["straight", "5.50 m"]
  tab.click("Throw the jack")
  expect tab.is_disabled("Throw the jack") and headline(tab) == "Your jack rolls…"
  wait_for_turn(tab)
  expect detail(tab).starts_with("Your jack is fair, at 5.") and is_jack_of(tab, "Your")
  expect headline(tab) == "Your throw" and tab.texts(css(".points")) == ["0", "0"]
  expect_no_ball_thrown(tab)
  expect saved_in(tab).replay().jack_stage == :thrown
  expect readings(tab) == ball_aim and tab.attribute("Lob", "aria-pressed") == "true"
}

test "I'm warned of a short jack but may throw it, and Odile then places it over 6 m" {
  set_time_limit(120s)
  tab = open_match(new_match(opponent: :odile))
  aim_at(tab, "0", "2.5")
  expect warnings(tab) == ["Too short"]
  tab.press("space")
  expect becomes_true(10s, () => headline(tab) == "Too short")
  expect detail(tab).starts_with("Your jack stopped at 2.") and is_jack_of(tab, "Odile's")
  expect detail(tab).ends_with("It's Odile's to place.")
  expect tab.texts(css("q")) == ["Give it here, child."]
  wait(2s)
  tab.press("space")
  expect headline(tab) == "Too short" and saved_in(tab).openings[0].placed is none

  wait_for_turn(tab)
  placed = saved_in(tab).openings[0].placed else panic("she hasn't placed it")
  expect jack.miss(placed) is none and placed.millimeters_to(Spot { x: 2000, y: 500 }) > 6005
  expect detail(tab).starts_with("Odile placed the jack at 6.")
  expect_no_ball_thrown(tab)
}

test "after Lucien's miss I can place the jack only on fair ground, and he throws first" {
  set_time_limit(120s)
  expect spots(luciens_miss()) == [(2000, 7700)]
  tab = open_match(luciens_miss())
  expect headline(tab) == "Too long" and is_jack_of(tab, "Your")
  expect detail(tab) == "Lucien's jack stopped at 7.20 m, straight. It's yours to place."
  expect tab.texts(css("q")) == ["Who moved the chalk?"] and tab.texts(css(".up h2")) == ["You"]
  for (degrees, meters, reason) in [
    ("0", "3.99", "Too short"), ("20", "5", "Too near the board"), ("-30", "7.75", "Too long"),
  ] {
    aim_at(tab, degrees, meters)
    tab.press("space")
    expect tab.is_disabled("Place the jack") and warnings(tab) == [reason]
    expect saved_in(tab) == luciens_miss()
  }

  aim_at(tab, "10", "5")
  expect warnings(tab).is_empty()
  if each(false, true) { tab.press("space") } else { tab.click("Place the jack") }
  expect spots(saved_in(tab)) == [(2868, 5424)]
  expect detail(tab) == "You placed the jack at 5.00 m, 10.0° right."
  expect saved_in(tab).replay().ground == luciens_miss().replay().ground
  expect becomes_true(5s, () => headline(tab) == "Lucien throws…")
}

test "each round's jack starts from straight and 5.50 m" {
  set_time_limit(120s)
  tab = open_match(new_match())
  aim_at(tab, "-8", "4.5")
  save_elsewhere(tab, three_for_the_player(8))
  tab.click("Carry on here")
  tab.click("Next round")
  expect readings(tab) == ["straight", "5.50 m"]

  aim_at(tab, "-8", "4.5")
  tab.click("New match")
  tab.click("Start")
  expect readings(tab) == ["straight", "5.50 m"]
}
