import test_tabs
import ./helpers { open_match }
import ./samples { older_save }

with test_tabs

test "the sound stays off after a reload" {
  set_time_limit(120s)
  tab = open_match(older_save())
  expect tab.attribute("Sound", "aria-pressed") == "true"
  tab.click("Sound")
  tab.reload()
  expect tab.attribute("Sound", "aria-pressed") == "false"
}
