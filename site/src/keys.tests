// Which control gets Space, and where the focus goes.
import test_tabs { BrowserTab, css, wait }
import ./helpers {
  open_match, open_picture, readings, reopen, save_elsewhere, saved_in, wait_for_turn,
}
import ./samples { holding, luciens_miss, new_match, older_save }

with test_tabs

test "Space on the Lob button chooses a lob, and wastes no ball" {
  set_time_limit(120s)
  tab = open_match(older_save())
  tab.press_in("Lob", "space")
  expect tab.is_enabled("Throw") and readings(tab)[2] == "58°"
}

test "Space presses whichever button the keyboard is on, and only Throw throws" {
  set_time_limit(120s)
  tab = open_match(older_save())
  labels = tab.texts(css("button:not(.masthead *, .throw)"))
  expect labels.size >= 5
  for label in labels.reversed() {
    before = tab.screen()
    tab.press_in(label, "space")
    expect tab.screen() != before and tab.is_enabled("Throw")
  }

  tab.press_in("Throw", "space")
  expect tab.is_visible("You throw…")
}

test "holding Space throws one ball" {
  set_time_limit(120s)
  tab = open_match(older_save())
  tab.key_down("space")
  expect tab.is_disabled("Throw")
  wait_for_turn(tab)
  tab.key_repeat("space")
  expect tab.is_enabled("Throw")
}

test "Space on Throw throws as the key goes down, and holding it there throws one ball" {
  set_time_limit(120s)
  tab = open_match(holding(5))
  tab.focus("Throw")
  tab.key_down("space")
  expect tab.is_visible("You throw…")
  wait_for_turn(tab)
  tab.key_repeat("space")
  tab.key_up("space")
  expect saved_in(tab).throws.size == 6
}

test "Space on Next round or Carry on here goes on as the key goes down" {
  set_time_limit(120s)
  tab = open_match(holding(8))
  expect tab.is_focused("Next round")
  tab.key_down("space")
  expect tab.is_visible("Your jack to throw")
  tab.key_up("space")
  wait(2s)

  save_elsewhere(tab, holding(5))
  expect tab.is_focused("Carry on here")
  tab.key_down("space")
  expect tab.is_enabled("End the round")
}

test "after a click on one of the throw's buttons, Space throws" {
  set_time_limit(120s)
  tab = open_match(older_save())
  tab.click(each("Lob", "Walk up"))
  tab.press("space")
  expect tab.is_visible("You throw…")
}

test "End the round can be pressed from the keyboard, and holding the key doesn't skip the measure" {
  set_time_limit(120s)
  key = each("space", "enter")
  tab = open_match(holding(5))
  expect tab.attribute("End the round", "aria-describedby") == "holding"
  expect tab.texts(css("#holding[role=status]")) == ["You hold 1 point"]
  tab.focus("End the round")
  tab.key_down(key)
  tab.key_repeat(key)
  tab.key_up(key)
  expect tab.is_visible("You kept 3 balls.") and tab.is_focused("Next round")
  tab.press(key)
  expect tab.is_visible("Your jack to throw")
}

test "after backing out of a click on End the round, Space throws" {
  set_time_limit(120s)
  tab = open_match(holding(5))
  tab.point_at("End the round", 10.0, 10.0)
  tab.pointer_down()
  tab.point_at(css(".standing"), 10.0, 10.0)
  tab.pointer_up()
  tab.press("space")
  expect tab.is_visible("You throw…")
}

fn has_dialog(tab: BrowserTab) -> Bool { tab.count(css("dialog")) > 0 }

test "after a click on Sound, Space throws, and the sound stays off" {
  set_time_limit(120s)
  tab = open_match(holding(5))
  tab.click("Sound")
  tab.press("left")
  tab.press("space")
  expect saved_in(tab).throws.size == 6 and tab.attribute("Sound", "aria-pressed") == "false"
}

test "after a click on Help or New match, Space throws once the dialog has been closed" {
  set_time_limit(120s)
  (opener, closer) =
    each(("Help", some("Back to the yard")), ("Help", none), ("New match", some("Cancel")))
  tab = open_match(holding(5))
  tab.click(opener)
  if closer is some(button) { tab.click(button) } else { tab.press("escape") }
  tab.press("space")
  expect saved_in(tab).throws.size == 6 and not has_dialog(tab)
}

test "Help gets the focus back from its dialog, if it was pressed by key" {
  set_time_limit(120s)
  tab = open_match(holding(5))
  for _ in 0..2 { tab.press("tab") }
  tab.press("space")
  tab.press("escape")
  expect tab.is_focused("Help") and not has_dialog(tab)
  tab.press("space")
  expect has_dialog(tab) and saved_in(tab) == holding(5)
}

type Touch = click | tap | backed_out

// The buttons are found on the page, so one that's added later is tried too.
test "however the pointer has touched a button, and wherever the focus was, Space then throws" {
  set_time_limit(10m)
  touch = each(Touch.all)
  tab = open_match(holding(5), has_touch: touch == :tap)
  buttons = tab.bounding_boxes(css("button:not(.throw, .ending *)"))
  expect buttons.size >= 8
  for i, button in buttons {
    reopen(tab, holding(5))
    tab.focus(["End the round", "Help"][i % 2])
    (x, y) = (button.x + button.width / 2.0, button.y + button.height / 2.0)
    if touch == :tap {
      tab.finger_down(css("main"), x, y)
      tab.finger_up()
    } else {
      tab.point_at(css("main"), x, y)
      tab.pointer_down()
      if touch == :backed_out { tab.point_at(css(".standing"), 10.0, 10.0) }
      tab.pointer_up()
    }

    if has_dialog(tab) { tab.press("escape") }
    tab.press("space")
    expect saved_in(tab).throws.size == 6 and not has_dialog(tab)
  }
}

type Closing = escape | click | space | enter | click_outside

fn close_dialog(tab: BrowserTab, button: Str, how: Closing) {
  match how {
    :escape => tab.press("escape")
    :click => tab.click(button)
    :space | :enter => tab.press_in(button, how.name)
    :click_outside => {
      tab.point_at(css("dialog"), -20.0, 20.0)
      tab.pointer_down()
      tab.pointer_up()
    }
  }
}

test "however a dialog is closed, nothing is thrown, and the next Space goes by how it was opened" {
  set_time_limit(10m)
  (opener, closer) = each(("Help", "Back to the yard"), ("New match", "Cancel"))
  tab = open_match(holding(5))
  for how in Closing.all {
    reopen(tab, holding(5))
    tab.press_in(opener, "space")
    close_dialog(tab, closer, how)
    expect tab.is_focused(opener) and not has_dialog(tab)

    tab.click(opener)
    close_dialog(tab, closer, how)
    expect saved_in(tab) == holding(5) and not has_dialog(tab)
    tab.press("space")
    expect saved_in(tab).throws.size == 6 and not has_dialog(tab)
  }
}

test "after Start too, Space goes by how New match was opened" {
  set_time_limit(120s)
  (is_by_key, how) = (each(false, true), each(Closing.click, Closing.space))
  tab = open_match(holding(5))
  if is_by_key { tab.press_in("New match", "space") } else { tab.click("New match") }
  close_dialog(tab, "Start", how)
  wait(2s)
  expect saved_in(tab).openings.is_empty() and tab.is_focused("New match") == is_by_key
  tab.press("space")
  expect has_dialog(tab) == is_by_key and tab.is_visible("Your jack rolls…") != is_by_key
}

test "Space doesn't throw from the Help button, or while the help is open" {
  set_time_limit(120s)
  tab = open_match(older_save())
  tab.press_in("Help", "space")
  expect tab.count(css("dialog")) == 1
  tab.press("space")
  tab.press("escape")
  expect tab.is_enabled("Throw") and tab.count(css("dialog")) == 0
}

test "Space leaves the choice alone as New match opens, and throws the jack after Cancel" {
  set_time_limit(120s)
  tab = open_match(new_match())
  tab.click("New match")
  tab.press("space")
  expect tab.texts(css(".neighbors [aria-pressed=true] strong")) == ["Margot"]
  expect saved_in(tab) == new_match()
  tab.click("Cancel")
  tab.press("space")
  expect tab.is_visible("Your jack rolls…")
}

test "Space doesn't throw under a dialog, wherever the pointer has left the focus" {
  set_time_limit(120s)
  tab = open_match(holding(5))
  tab.click(each("Help", "New match"))
  for start in [-20.0, 10.0] {
    tab.point_at(css("dialog"), start, 20.0)
    tab.pointer_down()
    tab.point_at(css("dialog"), 10.0, 20.0)
    tab.pointer_up()
    tab.press("space")
    expect has_dialog(tab) and saved_in(tab) == holding(5)
  }
}

test "however a dialog has been opened, Space or Enter presses none of its buttons until Tab" {
  set_time_limit(10m)
  (opener, is_by_key) = (each("Help", "New match", "Play again"), each(false, true))
  tab = if opener == "Play again" { open_picture() } else { open_match(holding(5)) }
  if is_by_key { tab.press_in(opener, "space") } else { tab.click(opener) }
  pressed = css("dialog [aria-pressed=true]")
  (saved, chosen) = (saved_in(tab), tab.texts(pressed))
  for key in ["space", "enter"] {
    tab.press(key)
    expect has_dialog(tab) and tab.texts(pressed) == chosen and saved_in(tab) == saved
  }
}

test "after a click on Sound, Space also places the jack, and goes on from the measure" {
  set_time_limit(120s)
  (saved, words) =
    each((luciens_miss(), "Lucien reads the ground…"), (holding(8), "Your jack to throw"))
  tab = open_match(saved)
  tab.click("Sound")
  tab.press("space")
  expect tab.is_visible(words) and tab.attribute("Sound", "aria-pressed") == "false"
}

test "Sound keeps the focus when it's pressed by key" {
  set_time_limit(120s)
  tab = open_match(holding(5))
  tab.press_in("Sound", each("space", "enter"))
  tab.press("space")
  expect tab.attribute("Sound", "aria-pressed") == "true" and saved_in(tab) == holding(5)
}
