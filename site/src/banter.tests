import test_tabs { BrowserTab, css }
import ./helpers { open_match, reopen }
import ./samples { holding, trailing, with_lob }

with test_tabs

fn remarks(tab: BrowserTab) -> List<Text> { tab.texts(css("q")) }

test "Margot remarks on who threw the last ball, and on who leads" {
  set_time_limit(120s)
  tab = open_match(holding(5))
  expect remarks(tab) == ["Hm. Damper than it looks."]
  reopen(tab, holding(6))
  expect remarks(tab) == ["Oh, nicely done."]
  reopen(tab, trailing())
  expect remarks(tab) == ["There. Beat that."]
  reopen(tab, with_lob(trailing(), 0.0, 5.0))
  expect remarks(tab) == ["Not quite."]
}

test "Margot remarks on a round that she has lost, and then on the next" {
  set_time_limit(120s)
  tab = open_match(holding(5))
  tab.click("End the round")
  expect remarks(tab) == ["Yours, fair and square."]
  tab.click("Next round")
  expect remarks(tab) == ["Mind the old grooves."]
}
