import vectors { vec2 }
import ./ground { Dent }
import ./yard { Spot }

const jack = Spot { x: 2000, y: 6000 }

fn after(start: Round, on: Ground, plan: Plan) -> Round {
  var result = copy start
  game.record(edit result, flight.outcome(game.lying(start), plan.launch, at => on.footing(at)))
  result
}

test "the neighbor allows for a crater that would spoil the usual throw" {
  start = Round(:neighbor, jack)
  usual = choose(start, Ground.level(), 1.0)
  var cratered = Ground.level()
  cratered.press(Dent { center: vec2(2.03, 5.3), radius: 0.11, depth: 0.03, limit: 0.045 })

  blind = after(start, cratered, usual)
  reading = after(start, cratered, choose(start, cratered, 1.0))
  expect blind.jack.millimeters_to(blind.balls[0].spot) > 250
  expect reading.jack.millimeters_to(reading.balls[0].spot) < 170
}

test "the neighbor shoots a ball that's too close to beat" {
  var start = Round(:player, jack)
  start.record_throw(jack, [], Spot { x: 2110, y: 6000 })
  level = Ground.level()
  plan = choose(start, level, 1.0)
  expect plan.style == :shoot and after(start, level, plan).leader() == :neighbor
}

test "on an open yard, a neighbor throws in their favorite style" {
  favorite = each(Style.roll, Style.toss, Style.lob)
  expect choose(Round(:neighbor, jack), Ground.level(), 1.0, favorite: favorite).style == favorite
}

test "a plan is made on the match's own ground, dents and all" {
  var played = Game(3, 7, tossed_rounds: 1)
  expect played.throw(:player, Aim(:roll, played.round.jack.point()).launch().varied(1.5, 1.1))
  game.finish_throw(edit played)
  plans = [played.ground, Ground(3)].map(on => choose(played.round, on, 1.2, favorite: :shoot))
  expect Neighbor.odile.plan_for(played) == plans[0] and plans[0] != plans[1]
}

// Both sides choose as the neighbor does, and every throw has to come to rest by itself.
fn winner(seed: u32, player: Neighbor, neighbor: Neighbor) -> Side {
  var played = Game(seed, 7, tossed_rounds: 99), rng = random.new(seed)
  loop {
    match played.phase() {
      :aiming(side) => {
        shake = if side == :player { player.shake } else { neighbor.shake }
        launch = aim.wobbled(choose(played.round, played.ground, shake).launch, shake, edit rng)
        expect flight.film(played.bodies(), launch, played.ground).size < 8 * 240
        expect played.throw(side, launch)
      }
      :opening(_) | :placing(_) => panic("every jack here is tossed")
      :flying(_) => game.finish_throw(edit played)
      :round_over => played.next_round()
      :won(side) => return side
    }
  }
}

test "Odile beats Lucien, whichever side she takes" {
  set_time_limit(120s)
  expect winner(1, :odile, :lucien) == :player
  expect winner(2, :lucien, :odile) == :neighbor
}
