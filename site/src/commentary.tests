import ./rules/round { played }

expect reason(played([200]), "Odile") == "You lie closer to the jack."
expect reason(played([200, 150]), "Odile") == "Odile lies closer to the jack."
expect reason(played([200, 200]), "Odile") == "It's a dead heat, so the last thrower goes again."
expect reason(played([200, 300, 400, 500, 150]), "Odile") == "Odile has no balls left."
expect reason(played([200, 150, 400, 500, 600]), "Odile") == "You have no balls left."

expect result(played([200, 150, 400, 500, 600, 160, 700, 800]), "Odile") == "Odile scores 2 points"
expect result(played([200, 300, 400, 500, 600, 700, 800, 900]), "Odile") == "You score 1 point"
expect result(played([200, 200, 400, 500, 600, 700, 800, 900]), "Odile") == "Nobody scores"

expect holding(played([200, 300, 400, 500, 600, 250])) == "You hold 2 points"
expect holding(played([200, 300, 400, 500, 201])) == "You hold 1 point"

fn hairs(gaps: [Int]) -> List<Bool> {
  round = played(gaps)
  round.balls.map(ball => reading(round, ball).is_by_a_hair)
}

// It's the print that decides, and not the size of the lead.
expect hairs([1226, 1234]) == [true, false] and hairs([1234, 1236]) == [false, false]
expect hairs([999, 1000]) == [false, false] and hairs([1004, 1000]) == [false, true]
expect hairs([300]) == [false]

// The opener's last three balls are inside the opponent's best, level with it and just outside it.
expect hairs([1100, 1232, 2000, 2000, 2000, 1231, 1232, 1233])
  == [false, false, false, false, false, true, false, false]

test "the yard is described from the circle" {
  var round = Round(:neighbor, Spot { x: 2000, y: 6500 })
  round.record_throw(round.jack, [], Spot { x: 600, y: 5300 })
  expect positions(round, "Odile")
    == "The jack: 6.00 m, straight. Odile's ball: 5.00 m, 16.3° left."
}

test "a jack's distance reads as it's judged, even at half a centimeter" {
  readings = [4494, 4495, 7504, 7505].map(y => bearing(Spot { x: 2000, y }))
  expect readings == ["3.99", "4.00", "7.00", "7.01"].map(meters => "{meters} m, straight")
}
