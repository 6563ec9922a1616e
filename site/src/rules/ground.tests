const center = vec2(2.004, 4.004)
const crater = Dent { center, radius: 0.1, depth: 0.02, limit: 0.04 }

expect F64(columns) * cell_size == yard.width and F64(rows) * cell_size == yard.length

test "a dent is a firm bowl, and leaves the rest alone" {
  var ground = Ground.level()
  ground.press(crater)
  expect ground.depth(cell_at(center)).is_near(0.02, 0.00001)
  expect ground.footing(center).firmness == 1.0
  expect ground.footing(center + vec2(0.048, 0.0)).slope.x.is_near(0.192, 0.001)
  expect ground.footing(center - vec2(0.0, 0.048)).slope.y.is_near(-0.192, 0.001)
  expect ground.footing(center + vec2(0.12, 0.0)) == Footing {}
  expect ground.lip(cell_at(center + vec2(0.11, 0.0))) > 0.003
}

test "pressed earth gives less the next time, and a light press doesn't fill a crater" {
  var ground = Ground.level()
  ground.press(crater)
  ground.press(crater)
  expect ground.depth(cell_at(center)).is_near(0.03, 0.00001)
  ground.press(Dent { ..crater, depth: 0.001, limit: 0.01 })
  expect ground.depth(cell_at(center)).is_near(0.03, 0.00001)
}

test "a dent at one board doesn't wrap round to the other" {
  var ground = Ground.level()
  for corner in [vec2(0.0, 0.0), vec2(0.0, 4.0), vec2(4.0, 8.0)] {
    ground.press(Dent { ..crater, center: corner })
    expect ground.depth(cell_at(corner)) > 0.019
  }

  expect ground.depth(cell_at(vec2(4.0, 4.0))) == 0.0
}

test "each seed has its own swells" {
  footing = Ground(1).footing(center)
  expect footing == Ground(1).footing(center) and footing != Ground(2).footing(center)
}
