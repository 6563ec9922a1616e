import vectors { vec2 }
import ./aim { Aim }

// The player lobs at the jack, and the neighbor always falls far short.
fn play_round(edit game: Game) {
  while game.phase() is :aiming(side) {
    apart = 0.16 * F64(game.round.balls.size)
    target = if side == :player { game.round.jack.point() } else { vec2(1.0, 3.0) }
    expect game.throw(side, Aim(:lob, target + vec2(apart, 0.0)).launch())
    finish_throw(edit game)
  }
}

test "rounds add up to a win, and nobody rakes between them" {
  var game = Game(7, 5)
  play_round(edit game)
  expect game.phase() == :round_over and game.round_number() == 1
  expect (game.score(:player), game.score(:neighbor)) == (4, 0)

  (marked, first_jack) = (copy game.ground, game.round.jack)
  expect marked.depths.any(depth => depth > 15_000)
  game.next_round()
  expect game.ground == marked and game.round.jack != first_jack
  expect game.phase() == :aiming(:player) and game.round_number() == 2

  play_round(edit game)
  game.next_round()
  expect game.phase() == :won(:player) and game.score(:player) == 8
}

test "nobody throws out of turn, or while a ball is moving" {
  var game = Game(7, 5)
  launch = Aim(:roll, vec2(2.0, 4.0)).launch()
  expect not game.throw(:neighbor, launch)
  expect game.throw(:player, launch) and game.phase() == :flying(:player)
  expect not game.throw(:player, launch) and not game.throw(:neighbor, launch)
  finish_throw(edit game)
  expect game.phase() == :aiming(:neighbor)
}

test "a throw is shown a frame at a time, and then the balls are shown on their spots" {
  var game = Game(7, 5)
  launch = Aim(:toss, game.round.jack.point()).launch()
  frames = game.film(launch)
  expect game.throw(:player, launch)
  for frame in frames {
    expect game.phase() == :flying(:player) and game.bodies() == frame.bodies
    expect game.advance() == frame.traces
  }

  expect game.bodies().map(it => it.place)
    == [game.round.jack.point(), game.round.balls[0].spot.point()]
}

test "the same throw on worn ground does the same for either side" (style: aim.Style) {
  var worn = Game(7, 13)
  play_round(edit worn)
  ends = Side.all.map(side => {
    var game = Game { ..Game(7, 13), ground: worn.ground, round: Round(side, worn.round.jack) }
    expect game.throw(side, Aim(style, worn.round.balls[0].spot.point()).launch())
    finish_throw(edit game)
    (game.bodies(), game.ground)
  })

  expect ends[0] == ends[1]
}

test "after a round that ends in a dead heat, nobody has scored and the same side opens" {
  opener = each(Side.player, Side.neighbor)
  var round = Round(opener, Spot { x: 2000, y: 6000 })
  for y in [6200, 5800, 6400, 6600, 6800, 7000, 7200, 7400] {
    round.record_throw(round.jack, round.balls.map(it => it.spot), Spot { x: 2000, y })
  }

  var game = Game { ..Game(7, 1), round, scored_rounds: [round] }
  game.next_round()
  expect game.phase() == :aiming(opener) and game.round_number() == 2
  expect (game.score(:player), game.score(:neighbor)) == (0, 0)
}

// Two bodies that still lie as `before` were checked when they stopped. Rounding their spots may
// have brought them a millimeter closer since.
fn expect_at_rest(bodies: [Body], before: [Body]) {
  for i, a in bodies {
    expect not a.is_moving and a.height == 0.0
    expect a.radius <= a.place.x <= 4.0 - a.radius and a.radius <= a.place.y <= 8.0 - a.radius
    for b in bodies[..i] {
      if before.has(a) and before.has(b) { continue }
      expect (a.center() - b.center()).length() > a.radius + b.radius - 0.001
    }
  }
}

// Most throws go at the jack, so that the balls crowd into each other's dents. This returns
// how many steps the longest throw took.
fn check_two_rounds(seed: u32, wild: Launch) -> Int {
  var game = Game(seed, 13), rng = random.new(seed), longest = 0
  for i in 0..16 {
    game.next_round()
    at_jack = Aim(aim.Style.all[rng.below(4)], game.round.jack.point()).launch()
    launch = if i % 5 == 4 { wild } else { aim.wobbled(at_jack, 1.0, edit rng) }
    foreseen = flight.outcome(lying(game.round), launch, at => game.ground.footing(at))
    expect_at_rest(foreseen, lying(game.round))

    expect game.throw(game.round.turn() else :player, launch)
    longest = max(longest, game.frames.size)
    finish_throw(edit game)
    expect [game.round.jack] + game.round.balls.map(it => it.spot)
      == foreseen.map(it => Spot.nearest(it.place))
  }

  longest
}

test "on worn ground, every throw comes to rest where the neighbor would foresee" (
  seed: u32,
  wild: Launch,
) {
  set_time_limit(120s)
  _ = check_two_rounds(seed, wild)
}

test "two touching balls that rounding brings a millimeter closer can be left lying" {
  _ = check_two_rounds(4294967295, Launch {
    direction: 0.0,
    speed: 3.4333069870768576,
    loft: 11,
    backspin: 7,
  })
}

test "a jack that's wedged between balls in a hollow comes to rest, after 15 seconds" {
  longest = check_two_rounds(2, Launch {
    direction: -22.46433330098205,
    speed: 13.598970270628703,
    loft: 51,
    backspin: 0,
  })

  expect longest == 15 * body.steps_a_second
}

test "the jack is always tossed to where the player can aim" (seed: u32, round_number: u8) {
  jack = jack_spot(seed, round_number).point()
  expect (Aim(:roll, jack).target() - jack).length() < 0.01
}
