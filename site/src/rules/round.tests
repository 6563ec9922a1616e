const jack = Spot { x: 2000, y: 6000 }

// The player opens, and each ball in turn stops this many millimeters past the jack.
pub fn played(gaps: [Int]) -> Round {
  var round = Round(:player, jack)
  for gap in gaps {
    round.record_throw(jack, round.balls.map(ball => ball.spot), Spot { x: 2000, y: 6000 + gap })
  }

  round
}

test "the opener throws first, and then the side with nothing on the ground" {
  expect Round(:neighbor, jack).turn() == :neighbor
  expect played([900]).turn() == :neighbor
}

test "the farther side keeps throwing until it leads or runs out" {
  expect played([100, 300, -200]).turn() == :neighbor
  expect played([100, 300, -99]).turn() == :player
  expect played([100, 300, 400, 500, 600]).turn() == :player
}

test "only the balls inside the opponent's best score" {
  round = played([100, 300, 400, 500, 600, -299, -300, 700])
  expect round.turn() is none
  expect (round.points(:player), round.points(:neighbor)) == (2, 0)
}

test "in a dead heat the last thrower goes again, and nobody scores" {
  round = played([200, -200])
  expect round.turn() == :neighbor and round.leader() is none
  expect (round.points(:player), round.points(:neighbor)) == (0, 0)
}

test "whoever makes a dead heat goes again, until they run out" {
  expect played([300, 200, -200]).turn() == :player
  expect played([200, 300, 400, 500, -200]).turn() == :player
}

test "moving the jack can change the lead" {
  var round = played([100])
  round.record_throw(Spot { x: 2000, y: 7000 }, [round.balls[0].spot], Spot { x: 2000, y: 6600 })
  expect round.leader() == :neighbor and round.turn() == :player
  expect round.ranking().map(ball => ball.spot.y) == [6600, 6100]
}

test "a round that's ended early is over, with the balls and the lead as they were" {
  (last, leader) = each(
    (600, some(Side.player)),
    (-101, some(Side.player)),
    (50, some(Side.neighbor)),
    (-100, none),
  )
  var round = played([100, 300, 400, 500, last])
  round.end_early()
  expect round.turn() is none and not round.only_player_has_balls()
  expect round.leader() == leader and round.balls_left(:player) == 3
}
