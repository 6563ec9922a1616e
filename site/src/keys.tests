import test_tabs { css }
import ./helpers { open_match }

with test_tabs

test "Space on the Lob button chooses a lob, and wastes no ball" {
  set_time_limit(120s)
  tab = open_match()
  tab.press_in("Lob", "space")
  expect tab.is_enabled("Throw") and tab.texts(css(".reading"))[2] == "58°"
}
