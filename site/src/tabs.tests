// There's one match for all of a browser's tabs, and none of them saves over another's play.
import test_tabs { css }
import ./helpers { open_match, saved_in }
import ./samples { holding }

with test_tabs

test "turning the sound off in one tab turns it off in another, which isn't behind for that" {
  set_time_limit(120s)
  (first, second) = (open_match(holding(5)), open_match(holding(5)))
  expect first.attribute("Sound", "aria-pressed") == "true"
  second.click("Sound")
  expect first.attribute("Sound", "aria-pressed") == "false"
  expect not first.is_visible("Carry on here") and first.is_enabled("End the round")
}

test "a tab isn't behind a save that has been removed, and its next throw saves the whole match" {
  set_time_limit(120s)
  (first, second) = (open_match(holding(5)), open_match(holding(5)))
  first.store(:local, "match", none)
  expect not first.is_visible("Carry on here") and first.is_enabled("Throw")
  first.click("Throw")
  saved = saved_in(first)
  expect saved.openings == holding(5).openings
  expect saved.throws.size == 6 and saved.throws[..5] == holding(5).throws
  expect second.is_visible("Carry on here")
}
