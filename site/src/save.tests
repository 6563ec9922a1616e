// What a reload brings back, and what becomes of a save that's old, broken or can't be written.
import json
import test_tabs { css, wait }
import ./helpers { open_match, saved_in }
import ./rules/diary { Diary }
import ./samples { holding }

with test_tabs

test "a save that's been cut short gives way to a new match, and stays until the jack is thrown" {
  set_time_limit(120s)
  saved = Diary { ..holding(5, goal: 13), opponent: :odile }
  (tab, whole) = (open_match(saved), json.encode(saved))
  cut = whole[..whole.size - 20]
  tab.store(:local, "match", cut)
  tab.reload()
  wait(2s)
  expect tab.texts(css(".tally h2")) == ["You", "Margot"] and tab.is_visible("Your jack to throw")
  expect tab.texts(css(".progress"))[0].equals_no_case_ascii("Round 1 · first to 7")
  expect tab.stored(:local, "match") == cut
  tab.click("Throw the jack")
  expect saved_in(tab).openings.size == 1 and saved_in(tab).throws.is_empty()
}
