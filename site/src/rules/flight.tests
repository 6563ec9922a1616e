const roll = Launch { direction: 0.0, speed: 5.5, loft: 10, backspin: 0 }
const lob = Launch { direction: 0.0, speed: 7.3, loft: 60, backspin: 50 }

fn stop(ground: Ground, launch: Launch) -> Point {
  outcome([], launch, place => ground.footing(place))[0].place
}

fn marked_by(launch: Launch) -> Ground {
  var marked = Ground.level()
  for frame in film([], launch, marked) {
    for dent in frame.traces.dents { marked.press(dent) }
  }

  marked
}

// How many meters of the yard's middle line are deeper than this.
fn length_deeper_than(marked: Ground, depth: F64) -> F64 {
  line = List.filled_by(800, cm => marked.depth(ground.cell_at(vec2(2.0, F64(cm) / 100.0))))
  F64(line.count(it => it > depth)) / 100.0
}

test "a high throw leaves a crater, and a low one presses a groove" {
  (cratered, grooved) = (marked_by(lob), marked_by(roll))
  expect length_deeper_than(cratered, 0.015) > 0.1 and length_deeper_than(cratered, 0.002) < 0.6
  expect length_deeper_than(grooved, 0.015) == 0.0 and length_deeper_than(grooved, 0.002) > 3.0
}

test "a later ball follows an earlier one's groove, and runs farther in it" {
  astray = roll.varied(1.2, 0.9)
  (fresh, channeled) = (stop(Ground.level(), astray), stop(marked_by(roll), astray))
  expect fresh.x > 2.09
  expect channeled.x.is_near(2.0, 0.04)
  expect channeled.y > fresh.y + 0.2
}

test "an old crater catches a slow ball" {
  cratered = marked_by(Launch { ..lob, backspin: 100 })
  slow = roll.varied(0.0, 0.92)  // On fresh ground this stops 35 cm past the crater.
  expect cratered.depth(ground.cell_at(stop(Ground.level(), slow))) == 0.0
  expect cratered.depth(ground.cell_at(stop(cratered, slow))) > 0.015
}

test "the wall of an old crater kicks a lob aside" {
  beside = lob.varied(0.7, 1.0)
  expect stop(marked_by(lob), beside).x < stop(Ground.level(), beside).x - 0.05
}

test "backspin stops a ball sooner" {
  level = Ground.level()
  expect stop(level, Launch { ..roll, backspin: 60 }).y < stop(level, roll).y - 1.0
  expect stop(level, Launch { ..lob, backspin: 100 }).y < stop(level, lob).y - 0.1
}

test "a ball that drops on another knocks it away" {
  shot = Launch { direction: 0.0, speed: 7.0, loft: 30, backspin: 70 }
  after = outcome([Body { place: vec2(2.0, 5.5) }], shot, _ => Footing {})
  expect after[0].place.y > 6.5
  expect after[1].place.y.is_near(5.5, 0.6)
}

test "any throw into a crowd ends with all at rest, apart and in the yard" (launch: Launch) {
  middle = outcome([], launch, _ => Footing {})[0].place
  toward_center = (vec2(2.0, 4.01) - middle).normalize_or_zero()
  crowd = [Body.jack(middle)]
    + List.filled_by(4, i => Body { place: middle + toward_center * (0.151 * F64(i + 1)) })
  after = outcome(crowd, launch, _ => Footing {})
  for i, a in after {
    expect not a.is_moving and a.height == 0.0
    expect a.radius <= a.place.x <= 4.0 - a.radius and a.radius <= a.place.y <= 8.0 - a.radius
    for b in after[..i] {
      expect (a.center() - b.center()).length() > a.radius + b.radius - 0.001
    }
  }
}

test "the film ends as the outcome foretold" {
  worn = marked_by(roll)
  lying = [Body.jack(vec2(2.02, 5.0)), Body { place: vec2(1.9, 5.3) }]
  expect film(lying, roll, worn).last()?.bodies
    == outcome(lying, roll, place => worn.footing(place))
}

test "a groove steers the jack, a crater catches it and a board turns it" {
  (grooved, cratered) = (marked_by(roll), marked_by(Launch { ..lob, backspin: 100 }))
  (astray, slow) = (roll.varied(1.2, 0.9), roll.varied(0.0, 0.92))
  expect jack_outcome(astray, _ => Footing {}).x > 2.09
  expect jack_outcome(astray, at => grooved.footing(at)).x.is_near(2.0, 0.04)
  expect cratered.depth(ground.cell_at(jack_outcome(slow, at => cratered.footing(at)))) > 0.015
  expect jack_outcome(roll.varied(30.0, 1.2), _ => Footing {}).x < 3.8
}
