import test_tabs { becomes_true, css, wait }
import vectors { vec2 }
import ./helpers { open_match, save_elsewhere, saved_in }
import ./rules/aim
import ./rules/jack_plan
import ./samples { new_match, older_save, three_for_the_neighbor }

with test_tabs

// The steadiest hand that could have made this of the throw, where the player's is 1.
fn shake_shown(intended: Launch, thrown: Launch) -> F64 {
  expect (thrown.loft, thrown.backspin) == (intended.loft, intended.backspin)
  turn = (thrown.direction - intended.direction).abs() / 1.2
  error = (thrown.speed / intended.speed - 1.0).abs() / 0.014
  max(turn, error) / (0.45 + F64(intended.loft) / 45.0)
}

test "each side throws what it meant to, as well as its own hand can" {
  set_time_limit(5m)
  (who, least, most) =
    each((Neighbor.lucien, 3.4, 7.0), (Neighbor.margot, 1.2, 3.4), (Neighbor.odile, 0.3, 1.2))
  tab = open_match(older_save(opponent: who))
  var ours = List<F64>(), theirs = List<F64>()
  for i in 0..8 {
    before = saved_in(tab).replay()
    if before.phase() == :aiming(:player) {
      tab.click("Throw")
      ours.push(shake_shown(aim.Aim(:roll, vec2(2.3, 4.5)).launch(), saved_in(tab).throws[i]))
    } else {
      wait(2s)
      theirs.push(shake_shown(who.plan_for(before).launch, saved_in(tab).throws[i]))
    }

    tab.reload()  // This is quicker than watching the ball roll.
  }

  // A test's random numbers are the same on every run, so the lower limits aren't left to luck.
  expect 0.3 < (ours.max() else 0.0) < 1.001
  expect least + 0.001 < (theirs.max() else 0.0) < most + 0.001
  expect ours[0] != ours[1] and theirs[0] != theirs[1]
}

test "each side rolls the jack with the shake of its own Roll" {
  set_time_limit(5m)
  (side, least, most) = each((Side.player, 0.3, 1.0), (Side.neighbor, 3.4, 7.0))
  lost = Diary { ..three_for_the_neighbor(), opponent: :lucien }
  var before = lost.replay(), shakes = List<F64>()
  before.next_round()
  tab = open_match(older_save())
  for _ in 0..4 {
    save_elsewhere(tab, if side == :player { new_match() } else { lost })
    tab.click("Carry on here")
    tab.click(if side == :player { "Throw the jack" } else { "Next round" })
    expect becomes_true(5s, () => not saved_in(tab).openings.is_empty())
    intended = match side {
      :player => aim.Aim(:roll, vec2(2.0, 6.0)).launch()
      :neighbor => jack_plan.throw_for(:lucien, before)
    }

    shakes.push(shake_shown(intended, saved_in(tab).openings[0].launch))
  }

  expect least < (shakes.max() else 0.0) < most + 0.001
}

test "a neighbor who has scored opens the next round, and the player can't throw first" {
  set_time_limit(120s)
  tab = open_match(three_for_the_neighbor())
  expect tab.texts(css(".points")) == ["0", "3"]
  tab.click("Next round")
  wait(2s)
  tab.press("space")
  expect tab.is_visible("Margot's jack to throw") and saved_in(tab).openings.is_empty()
  wait(2s)
  tab.press("space")
  expect tab.is_visible("Margot's jack rolls…") and saved_in(tab).throws.size == 8
  expect becomes_true(10s, () => tab.is_visible("Margot throws…"))
  expect saved_in(tab).throws.size == 9 and saved_in(tab).openings.size == 1
}
