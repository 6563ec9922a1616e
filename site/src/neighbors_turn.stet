// The neighbor's moves, at a pace that the player can follow.
import ./play
import ./rules/jack_plan
import ./rules/neighbor { Neighbor, Plan }

// The throw that the neighbor is lining up.
pub var plan: Plan? = none

task drop_an_old_plan {
  restart on play.matches_taken_up

  @plan = none
}

task take_turn {
  run while play.is_neighbors_turn

  match play.phase {
    :opening(_) => await throw_jack()
    :placing(_) => await place_jack()
    else => await throw_ball()
  }
}

fn throw_jack() {
  claim before play.throw(side, thing, launch) {
    (side, thing) == (:neighbor, :jack) and last jack_plan.throw_for returned launch
  }

  await sleep(650ms)
  chosen = jack_plan.throw_for(play.opponent, play.current)
  @plan = Plan { style: :roll, launch: chosen }
  await sleep(1200ms)
  @plan = none
  play.throw(:neighbor, :jack, chosen)
}

fn place_jack() {
  claim before play.place_jack(side, spot) {
    side == :neighbor and last jack_plan.place_for returned spot
  }

  await sleep(1500ms)
  play.place_jack(:neighbor, jack_plan.place_for(play.opponent, play.current))
}

fn throw_ball() {
  claim before play.throw(side, thing, launch) {
    (side, thing) == (:neighbor, :ball)
      and last Neighbor.plan_for returned best
      and best.launch == launch
  }

  // Thinking holds up the page for a moment, so it waits until the camera has settled.
  await sleep(650ms)
  chosen = play.opponent.plan_for(play.current)
  @plan = chosen
  await sleep(1200ms)
  @plan = none
  play.throw(:neighbor, :ball, chosen.launch)
}
