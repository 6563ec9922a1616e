import test_tabs { BrowserTab, css }
import ./helpers { holding, open_match, saved_in }

with test_tabs

test "Space on the Lob button chooses a lob, and wastes no ball" {
  set_time_limit(120s)
  tab = open_match()
  tab.press_in("Lob", "space")
  expect tab.is_enabled("Throw") and tab.texts(css(".reading"))[2] == "58°"
}

test "Space presses whichever button the keyboard is on, and only Throw throws" {
  set_time_limit(120s)
  tab = open_match()
  labels = tab.texts(css("button:not(.masthead *, .throw)"))
  expect labels.size >= 5
  for label in labels.reversed() {
    before = tab.screen()
    tab.press_in(label, "space")
    expect tab.screen() != before and tab.is_enabled("Throw")
  }

  tab.press_in("Throw", "space")
  expect tab.is_visible("You throw…")
}

test "after a click on one of the throw's buttons, Space throws" {
  set_time_limit(120s)
  tab = open_match()
  tab.click(each("Lob", "Walk up"))
  tab.press("space")
  expect tab.is_visible("You throw…")
}

test "End the round can be pressed from the keyboard, and holding the key doesn't skip the measure" {
  set_time_limit(120s)
  key = each("space", "enter")
  tab = open_match(saved: holding(5))
  expect tab.attribute("End the round", "aria-describedby") == "holding"
  expect tab.texts(css("#holding[role=status]")) == ["You hold 1 point"]
  tab.focus("End the round")
  tab.key_down(key)
  tab.key_repeat(key)
  tab.key_up(key)
  expect tab.is_visible("You kept 3 balls.") and tab.is_focused("Next round")
  tab.press(key)
  expect tab.is_visible("Your jack to throw")
}

test "after backing out of a click on End the round, Space throws" {
  set_time_limit(120s)
  tab = open_match(saved: holding(5))
  tab.point_at("End the round", 10.0, 10.0)
  tab.pointer_down()
  tab.point_at(css(".standing"), 10.0, 10.0)
  tab.pointer_up()
  tab.press("space")
  expect tab.is_visible("You throw…")
}

fn has_dialog(tab: BrowserTab) -> Bool { tab.count(css("dialog")) > 0 }

test "after a click on Sound, Space throws, and the sound stays off" {
  set_time_limit(120s)
  tab = open_match(saved: holding(5))
  tab.click("Sound")
  tab.press("left")
  tab.press("space")
  expect saved_in(tab).throws.size == 6 and tab.attribute("Sound", "aria-pressed") == "false"
}

test "after a click on Help or New match, Space throws once the dialog has been closed" {
  set_time_limit(120s)
  (opener, closer) =
    each(("Help", some("Back to the yard")), ("Help", none), ("New match", some("Cancel")))
  tab = open_match(saved: holding(5))
  tab.click(opener)
  if closer is some(button) { tab.click(button) } else { tab.press("escape") }
  tab.press("space")
  expect saved_in(tab).throws.size == 6 and not has_dialog(tab)
}

test "Help gets the focus back from its dialog, if it was pressed by key" {
  set_time_limit(120s)
  tab = open_match(saved: holding(5))
  for _ in 0..2 { tab.press("tab") }
  tab.press("space")
  tab.press("escape")
  expect tab.is_focused("Help") and not has_dialog(tab)
  tab.press("space")
  expect has_dialog(tab) and saved_in(tab) == holding(5)
}
