import test_tabs { css }
import ./helpers { open_match }

with test_tabs

test "Space on the Lob button chooses a lob, and wastes no ball" {
  set_time_limit(120s)
  tab = open_match()
  tab.press_in("Lob", "space")
  expect tab.is_enabled("Throw") and tab.texts(css(".reading"))[2] == "58°"
}

test "Space presses whichever button the keyboard is on, and only Throw throws" {
  set_time_limit(120s)
  tab = open_match()
  labels = tab.texts(css("button:not(.masthead *, .throw)"))
  expect labels.size >= 5
  for label in labels.reversed() {
    before = tab.screen()
    tab.press_in(label, "space")
    expect tab.screen() != before and tab.is_enabled("Throw")
  }

  tab.press_in("Throw", "space")
  expect tab.is_visible("You throw…")
}

test "after a click on one of the throw's buttons, Space throws" {
  set_time_limit(120s)
  tab = open_match()
  tab.click(each("Lob", "Walk up"))
  tab.press("space")
  expect tab.is_visible("You throw…")
}
