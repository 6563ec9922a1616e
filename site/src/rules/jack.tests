import ./aim { Aim }

test "a jack is fair from 4.00 to 7.00 m, to the nearest centimeter, and 500 mm from each board" {
  for (x, y) in [(2000, 4496), (2000, 7504), (500, 6000), (3500, 6000), (2695, 4439)] {
    expect miss(Spot { x, y }) is none
  }

  expect miss(Spot { x: 2000, y: 4494 }) == :short
  expect miss(Spot { x: 2000, y: 7506 }) == :long and miss(Spot { x: 500, y: 7400 }) == :long
  expect miss(Spot { x: 499, y: 6000 }) == :near_board
  expect miss(Spot { x: 3501, y: 6000 }) == :near_board
}

test "a miss gets the first reason that applies" {
  expect miss(Spot { x: 300, y: 3000 })?.label == "Too short"
  expect miss(Spot { x: 300, y: 7900 })?.label == "Too long"
  expect miss(Spot { x: 300, y: 6000 })?.label == "Too near the board"
}

test "half a centimeter rounds up, and a distance is rounded only once" {
  expect miss(Spot { x: 2000, y: 4495 }) is none and miss(Spot { x: 2000, y: 7505 }) == :long

  // These are 3994.8 and 7004.7 mm from the circle.
  expect miss(Spot { x: 2080, y: 4494 }) == :short and miss(Spot { x: 2100, y: 7504 }) is none
}

test "every mark that can be aimed is judged as its sliders read, even one beyond the boards" {
  for tenths in -300..=300 {
    for centimeters in 250..=775 {
      mark = Aim(:roll, vec2(2.0, 6.0)).at(F64(tenths) / 10.0, F64(centimeters) / 100.0).target()
      expected: Miss? = if centimeters < 400 {
        :short
      } else if centimeters > 700 {
        :long
      } else if (mark.x - 2.0).abs() > 1.5005 {
        :near_board
      } else {
        none
      }

      expect miss_of_mark(mark) == expected
      if expected is none { expect miss(Spot.nearest(mark)) is none }
    }
  }
}

test "the edge is fair, and runs round the limits" {
  for point in edge() {
    expect miss_of_mark(point) is none
    expect [4.0, 7.0].any(limit => (point - vec2(2.0, 0.5)).length().is_near(limit, 1e-9))
  }

  expect edge().map(it => it.x).min() == 0.5 and edge().map(it => it.x).max() == 3.5
}
