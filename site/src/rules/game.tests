import vectors { vec2 }
import ../samples { holding, roll_of }
import ./aim { Aim }
import ./round { played }

// The player lobs at the jack, and the neighbor always falls far short.
fn play_round(edit game: Game) {
  while game.phase() is :aiming(side) {
    apart = 0.16 * F64(game.round.balls.size)
    target = if side == :player { game.round.jack.point() } else { vec2(1.0, 3.0) }
    expect game.throw(side, Aim(:lob, target + vec2(apart, 0.0)).launch())
    finish_throw(edit game)
  }
}

test "rounds add up to a win, and nobody rakes between them" {
  var game = Game(7, 5, tossed_rounds: 2)
  play_round(edit game)
  expect game.phase() == :round_over and game.round_number() == 1
  expect (game.score(:player), game.score(:neighbor)) == (4, 0)

  (marked, first_jack) = (copy game.ground, game.round.jack)
  expect marked.depths.any(depth => depth > 15_000)
  game.next_round()
  expect game.ground == marked and game.round.jack != first_jack
  expect game.phase() == :aiming(:player) and game.round_number() == 2

  play_round(edit game)
  game.next_round()
  expect game.phase() == :won(:player) and game.score(:player) == 8
}

test "nobody throws out of turn, or while a ball is moving" {
  var game = Game(7, 5, tossed_rounds: 2)
  launch = Aim(:roll, vec2(2.0, 4.0)).launch()
  expect not game.throw(:neighbor, launch)
  expect game.throw(:player, launch) and game.phase() == :flying(:player)
  expect not game.throw(:player, launch) and not game.throw(:neighbor, launch)
  finish_throw(edit game)
  expect game.phase() == :aiming(:neighbor)
}

test "a throw is shown a frame at a time, and then the balls are shown on their spots" {
  var game = Game(7, 5, tossed_rounds: 2)
  launch = Aim(:toss, game.round.jack.point()).launch()
  frames = game.film(launch)
  expect game.throw(:player, launch)
  for frame in frames {
    expect game.phase() == :flying(:player) and game.bodies() == frame.bodies
    expect game.advance() == frame.traces
  }

  expect game.bodies().map(it => it.place)
    == [game.round.jack.point(), game.round.balls[0].spot.point()]
}

test "the same throw on worn ground does the same for either side" (style: aim.Style) {
  var worn = Game(7, 13, tossed_rounds: 1)
  play_round(edit worn)
  ends = Side.all.map(side => {
    var game = Game {
      ..Game(7, 13, tossed_rounds: 1),
      ground: worn.ground,
      round: Round(side, worn.round.jack),
    }

    expect game.throw(side, Aim(style, worn.round.balls[0].spot.point()).launch())
    finish_throw(edit game)
    (game.bodies(), game.ground)
  })

  expect ends[0] == ends[1]
}

test "after a round that ends in a dead heat, nobody has scored and the same side opens" {
  opener = each(Side.player, Side.neighbor)
  var round = Round(opener, Spot { x: 2000, y: 6000 })
  for y in [6200, 5800, 6400, 6600, 6800, 7000, 7200, 7400] {
    round.record_throw(round.jack, round.balls.map(it => it.spot), Spot { x: 2000, y })
  }

  var game = Game { ..Game(7, 1), round, jack_stage: :thrown, scored_rounds: [round] }
  game.next_round()
  expect game.phase() == :opening(opener) and game.round_number() == 2
  expect (game.score(:player), game.score(:neighbor)) == (0, 0)
}

// Two bodies that still lie as `before` were checked when they stopped. Rounding their spots may
// have brought them a millimeter closer since.
fn expect_at_rest(bodies: [Body], before: [Body]) {
  for i, a in bodies {
    expect not a.is_moving and a.height == 0.0
    expect a.radius <= a.place.x <= 4.0 - a.radius and a.radius <= a.place.y <= 8.0 - a.radius
    for b in bodies[..i] {
      if before.has(a) and before.has(b) { continue }
      expect (a.center() - b.center()).length() > a.radius + b.radius - 0.001
    }
  }
}

// Most throws go at the jack, so that the balls crowd into each other's dents. This returns
// how many steps the longest throw took.
fn check_two_rounds(seed: u32, wild: Launch) -> Int {
  var game = Game(seed, 13, tossed_rounds: 2), rng = random.new(seed), longest = 0
  for i in 0..16 {
    game.next_round()
    at_jack = Aim(aim.Style.all[rng.below(4)], game.round.jack.point()).launch()
    launch = if i % 5 == 4 { wild } else { aim.wobbled(at_jack, 1.0, edit rng) }
    foreseen = flight.outcome(lying(game.round), launch, at => game.ground.footing(at))
    expect_at_rest(foreseen, lying(game.round))

    expect game.throw(game.round.turn() else :player, launch)
    longest = max(longest, game.frames.size)
    finish_throw(edit game)
    expect [game.round.jack] + game.round.balls.map(it => it.spot)
      == foreseen.map(it => Spot.nearest(it.place))
  }

  longest
}

test "on worn ground, every throw comes to rest where the neighbor would foresee" (
  seed: u32,
  wild: Launch,
) {
  set_time_limit(120s)
  _ = check_two_rounds(seed, wild)
}

test "two touching balls that rounding brings a millimeter closer can be left lying" {
  _ = check_two_rounds(4294967295, Launch {
    direction: 0.0,
    speed: 3.4333069870768576,
    loft: 11,
    backspin: 7,
  })
}

test "a jack that's wedged between balls in a hollow comes to rest, after 15 seconds" {
  longest = check_two_rounds(2, Launch {
    direction: -22.46433330098205,
    speed: 13.598970270628703,
    loft: 51,
    backspin: 0,
  })

  expect longest == 15 * body.steps_a_second
}

test "the jack is always tossed to where the player can aim" (seed: u32, round_number: u8) {
  jack = jack_spot(seed, round_number).point()
  expect (Aim(:roll, jack).target() - jack).length() < 0.01
}

fn on_level_ground() -> Game { Game { ..Game(7, 7), ground: Ground.level() } }

fn roll_jack(edit game: Game, launch: Launch) {
  expect game.throw_jack(game.round.opener, launch)
  finish_throw(edit game)
}

test "the opener throws the jack once, low, and then the first ball" {
  var game = on_level_ground()
  expect game.phase() == :opening(:player) and game.bodies().is_empty()
  expect not game.throw(:player, roll_of(5.5)) and not game.throw_jack(:neighbor, roll_of(5.5))
  expect not game.throw_jack(:player, Aim(:lob, vec2(2.0, 6.0)).launch())
  expect game.throw_jack(:player, roll_of(5.5)) and game.phase() == :flying(:player)
  expect not game.throw_jack(:player, roll_of(5.5)) and not game.throw(:player, roll_of(5.5))

  finish_throw(edit game)
  expect game.round.jack.millimeters_to(Spot { x: 2000, y: 6000 }) <= 20
  expect game.phase() == :aiming(:player) and not game.throw_jack(:player, roll_of(5.5))
  for side in Side.all {
    expect game.round.balls_left(side) == 4 and game.score(side) == 0
    expect not game.place_jack(side, Spot { x: 2000, y: 5000 })
  }
}

test "the jack leaves a track that's a fraction as deep as a ball's groove" {
  var game = on_level_ground()
  roll_jack(edit game, roll_of(5.5))
  track = game.ground.depth(ground.cell_at(vec2(2.0, 4.0)))
  expect game.throw(:player, roll_of(5.5, degrees: 10.0))
  finish_throw(edit game)
  groove = game.ground.depth(ground.cell_at(Aim(:roll, vec2(2.0, 6.0)).at(10.0, 3.5).target()))
  expect 0.0003 < track < groove / 4.0
}

test "after a miss the other side places the jack, exactly and once, and the opener throws" {
  opener = each(Side.player, Side.neighbor)
  var game = Game { ..Game(7, 7), round: Round(opener, yard.circle_spot) }
  roll_jack(edit game, roll_of(2.5))
  expect game.phase() == :placing(opener.other()) and jack.miss(game.round.jack) == :short
  expect not game.throw_jack(opener, roll_of(5.5))
  expect Side.all.all(side => not game.throw(side, roll_of(5.5)))

  (marked, spot) = (copy game.ground, Spot { x: 2868, y: 5424 })
  expect not game.place_jack(opener, spot)
  expect not game.place_jack(opener.other(), Spot { x: 499, y: 6000 })
  expect game.place_jack(opener.other(), spot)
  expect not game.place_jack(opener.other(), Spot { x: 2000, y: 6000 })
  expect game.round.jack == spot and game.ground == marked and game.phase() == :aiming(opener)
}

test "a jack that's knocked off the fair ground stays in play, and the round scores" {
  var game = on_level_ground()
  roll_jack(edit game, roll_of(5.5))
  expect game.throw(:player, roll_of(5.5).varied(0.0, 1.4))
  finish_throw(edit game)
  expect game.round.jack.y > 7800 and game.phase() == :aiming(:neighbor)
  play_round(edit game)
  expect game.phase() == :round_over and game.score(:player) == 4
}

test "on worn ground, the same throw of the jack does the same for either side" (
  direction: flight.Direction,
  speed: flight.Speed,
) {
  var worn = Game(7, 13, tossed_rounds: 1)
  play_round(edit worn)
  launch = Launch { ..roll_of(5.5), direction, speed }
  ends = Side.all.map(side => {
    var game = Game { ..Game(7, 13), ground: worn.ground, round: Round(side, yard.circle_spot) }
    roll_jack(edit game, launch)
    (game.round.jack, game.ground)
  })

  expect ends[0] == ends[1]
  expect ends[0].0 == Spot.nearest(flight.jack_outcome(launch, at => worn.ground.footing(at)))
}

// A match whose first round has gone as `played` says.
fn with_round(gaps: [Int]) -> Game {
  round = played(gaps)
  scored_rounds: List<Round> = if round.turn() is none { [round] } else { [] }
  Game { ..Game(7, 7), round, jack_stage: :thrown, scored_rounds }
}

test "the player can end a round once the neighbor has run out, but only with the lead" {
  expect not with_round([]).can_end_round() and not with_round([100, 300, 400, 500]).can_end_round()
  expect not with_round([100, 300, 400, 50]).can_end_round()
  expect not with_round([200, 150, 400, 500, 600]).can_end_round()
  expect not with_round([100, 300, 400, 500, 600, 700, 800, 900]).can_end_round()

  var game = with_round([100, 300, 400, 500, each(600, -101)])
  expect game.can_end_round() and game.end_round() and not game.can_end_round()
}

test "only a replay can end a round for a player who lies farther, or in a dead heat" {
  var game = with_round([100, 300, 400, 500, each(50, -100)])
  expect not game.can_end_round() and not game.make(:end_round)
  expect game.end_round(is_replay: true) and game.phase() == :round_over
  expect not game.can_end_round() and not game.end_round(is_replay: true)
}

test "ending a round scores what lies there, once, and the next opens with four balls each" {
  (thrown, points) = each((5, 1), (6, 2), (7, 3))
  before = holding(thrown).replay()
  var game = copy before
  expect game.round.jack == Spot { x: 2381, y: 5931 }
  expect game.end_round() and game.phase() == :round_over and game.round_number() == 1
  expect not game.end_round() and not game.throw(:player, roll_of(5.5))
  expect (game.score(:player), game.score(:neighbor)) == (points, 0)
  expect game.bodies() == before.bodies() and game.ground == before.ground
  expect game.round.balls_left(:player) == 8 - thrown

  game.next_round()
  expect game.phase() == :opening(:player) and game.round_number() == 2 and not game.end_round()
  expect Side.all.all(side => game.round.balls_left(side) == 4) and game.score(:player) == points
}

test "a round can't be ended while the neighbor has a ball, while one moves, or once it's over" {
  for thrown in [0, 4, 8] { expect not holding(thrown).replay().can_end_round() }
  var game = holding(5).replay()
  expect game.throw(:player, roll_of(3.0)) and not game.end_round()
  finish_throw(edit game)
  expect game.end_round()
}

test "holding enough to win only wins once the round is ended" {
  var game = holding(7, goal: 3).replay()
  expect game.phase() == :aiming(:player) and game.score(:player) == 0
  expect game.end_round() and game.phase() == :won(:player) and game.score(:player) == 3
}
