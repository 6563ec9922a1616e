import vectors { vec2 }
import ./body { Body }
import ./ground { Ground }

const target: Point = vec2(2.6, 6.1)

test "on fresh ground a ball stops where it's aimed" (loft: Loft, backspin: Percent) {
  launch = Aim { ..Aim(:toss, target), loft, backspin }.launch()
  expect (flight.outcome([], launch, _ => Footing {})[0].place - target).length() < 0.04
}

test "a shot lands where it's aimed, and clears a ball that lies there" {
  launch = Aim(:shoot, target).launch()
  expect (rehearse(launch.ball()).landing - target).length() < 0.03
  after = flight.outcome([Body { place: target }], launch, _ => Footing {})
  expect (after[0].place - target).length() > 1.0
}

test "a very low shot lands short of a far aim, as README.md says" {
  lowest = Aim { ..Aim(:shoot, target).at(0.0, 7.4), loft: 5 }
  expect (rehearse(lowest.launch().ball()).landing - yard.circle).length().to_fixed(2) == "6.33"
}

test "the ring shows where a shot stops after it has come back off a board" {
  launch = Aim(:shoot, vec2(3.5, 7.5)).launch()
  stop = flight.outcome([], launch, _ => Footing {})[0].place
  expect (rehearse(launch.ball()).stop - stop).length() < 0.001
}

test "on level ground, any throw digs in at the cross and stops in the ring" (launch: Launch) {
  frames = flight.film([], launch, Ground.level())
  shown = rehearse(launch.ball())
  expect shown.landing == frames.flat_map(frame => frame.traces.dents)[0].center
  expect shown.stop == frames[frames.size - 1].bodies[0].place
}

test "on level ground, any throw of the jack stops in the ring" (launch: Launch) {
  frames = flight.jack_film(launch, Ground.level())
  expect rehearse(launch.jack()).stop == frames[frames.size - 1].bodies[0].place
}

test "an aim is measured from the circle, and kept within reach" {
  to_the_left = Aim(:roll, vec2(0.6, 5.3))
  expect (to_the_left.direction, to_the_left.distance) == (-16.3, 5.0)
  behind = Aim(:roll, vec2(3.0, 0.0))
  expect (behind.direction, behind.distance) == (30.0, 2.5)
}

// A jack that's in play can be knocked anywhere in the far half, fair or not.
test "every kind of throw can be sent to any place in the far half" (
  style: Style,
  across: Percent,
  along: Percent,
) {
  place = vec2(0.075 + 0.0385 * F64(across), 7.925 - 0.03925 * F64(along))
  launch = Aim(style, place).launch()
  stop = flight.outcome([], launch, _ => Footing {})[0].place
  expect ((if style.is_shot { rehearse(launch.ball()).landing } else { stop }) - place).length()
    < 0.05
}

test "a ball that's aimed beyond a board just reaches it" {
  launch = Aim(:roll, target).at(20.0, 7.4).launch()
  expect flight.outcome([], launch, _ => Footing {})[0].place.x.is_near(3.925, 0.01)
}

test "a lob strays more than a roll, but never by much" (seed: u32) {
  var one = random.new(seed), same = random.new(seed)
  straight = Launch { direction: 0.0, speed: 6.0, loft: 12, backspin: 0 }
  roll = wobbled(straight, 1.0, edit one)
  lob = wobbled(Launch { ..straight, loft: 70 }, 1.0, edit same)
  expect roll.direction.abs() < lob.direction.abs() < 2.5
  expect lob.speed.is_near(6.0, 0.17)
}

test "a hand strays in proportion to its shake, and keeps the loft and the backspin" (seed: u32) {
  straight = Launch { direction: 0.0, speed: 6.0, loft: 35, backspin: 25 }
  [perfect, steady, tipsy] = [0.0, 1.0, 7.0].map(shake => {
    var rng = random.new(seed)
    wobbled(straight, shake, edit rng)
  }) else panic("there are three hands")

  expect perfect == straight and (tipsy.loft, tipsy.backspin) == (35, 25)
  expect tipsy.direction.is_near(7.0 * steady.direction, 1e-9)
  expect (tipsy.speed - 6.0).is_near(7.0 * (steady.speed - 6.0), 1e-9)
}
