import vectors { vec2 }
import ./aim { Aim }

// The player lobs at the jack, and the neighbor always falls far short.
fn play_round(edit game: Game) {
  while game.phase() is :aiming(side) {
    apart = 0.16 * F64(game.round.balls.size)
    target = if side == :player { game.round.jack.point() } else { vec2(1.0, 3.0) }
    expect game.throw(side, Aim(:lob, target + vec2(apart, 0.0)).launch())
    finish_throw(edit game)
  }
}

test "rounds add up to a win, and nobody rakes between them" {
  var game = Game(7, 5)
  play_round(edit game)
  expect game.phase() == :round_over and game.round_number() == 1
  expect (game.score(:player), game.score(:neighbor)) == (4, 0)

  (marked, first_jack) = (copy game.ground, game.round.jack)
  expect marked.depths.any(depth => depth > 15_000)
  game.next_round()
  expect game.ground == marked and game.round.jack != first_jack
  expect game.phase() == :aiming(:player) and game.round_number() == 2

  play_round(edit game)
  game.next_round()
  expect game.phase() == :won(:player) and game.score(:player) == 8
}

test "nobody throws out of turn, or while a ball is moving" {
  var game = Game(7, 5)
  launch = Aim(:roll, vec2(2.0, 4.0)).launch()
  expect not game.throw(:neighbor, launch)
  expect game.throw(:player, launch) and game.phase() == :flying(:player)
  expect not game.throw(:player, launch) and not game.throw(:neighbor, launch)
  finish_throw(edit game)
  expect game.phase() == :aiming(:neighbor)
}

test "the same throw on worn ground does the same for either side" (style: aim.Style) {
  var worn = Game(7, 13)
  play_round(edit worn)
  ends = Side.all.map(side => {
    var game = Game { ..Game(7, 13), ground: worn.ground, round: Round(side, worn.round.jack) }
    expect game.throw(side, Aim(style, worn.round.balls[0].spot.point()).launch())
    finish_throw(edit game)
    (game.bodies(), game.ground)
  })

  expect ends[0] == ends[1]
}

test "after a round that ends in a dead heat, nobody has scored and the same side opens" {
  opener = each(Side.player, Side.neighbor)
  var round = Round(opener, Spot { x: 2000, y: 6000 })
  for y in [6200, 5800, 6400, 6600, 6800, 7000, 7200, 7400] {
    round.record_throw(round.jack, round.balls.map(it => it.spot), Spot { x: 2000, y })
  }

  var game = Game { ..Game(7, 1), round, scored_rounds: [round] }
  game.next_round()
  expect game.phase() == :aiming(opener) and game.round_number() == 2
  expect (game.score(:player), game.score(:neighbor)) == (0, 0)
}
