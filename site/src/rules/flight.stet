// A whole throw, from the hand until everything lies still. The balls feel the ground as it was
// when the throw began, so none of them trips over its own groove.
import json { Json }
import vectors { vec2 }
import ./body { Body, Traces }
import ./ground { Footing, Ground }
import ./yard { Point }

const hand_height = 0.45

// A throw takes a few seconds. This ends the rare one that leaves the balls jostling.
const most_steps = 15 * body.steps_a_second

// A throw's limits. A save is held to them too, so narrowing one would turn old saves away.
pub const widest = 30.0
pub const fastest = 14.0
pub const least_loft = 5
pub const most_loft = 70

// Degrees to the right of straight ahead.
pub type Direction = F64 where -widest <= it <= widest

// Meters a second.
pub type Speed = F64 where 0.0 <= it <= fastest

// Degrees above the level.
pub type Loft = Int where least_loft <= it <= most_loft
pub type Percent = Int where 0 <= it <= 100

// How a ball leaves the hand.
pub data Launch { direction: Direction, speed: Speed, loft: Loft, backspin: Percent }
Launch is Json

pub fn heading(direction: F64) -> Point {
  vec2(direction.to_radians().sin(), direction.to_radians().cos())
}

// The same throw, turned by some degrees and with its speed multiplied.
pub fn Launch.varied(self, turn: F64, strength: F64) -> Launch {
  direction = (@direction + turn).clamp(-widest, widest)
  Launch { ..self, direction, speed: (@speed * strength).clamp(0.0, fastest) }
}

pub fn Launch.ball(self) -> Body {
  loft = F64(@loft).to_radians()
  Body {
    place: yard.circle,
    height: hand_height,
    climb: @speed * loft.sin(),
    velocity: heading(@direction) * (@speed * loft.cos()),
    spin: heading(@direction) * (-0.07 * F64(@backspin)),
    is_moving: true,
  }
}

pub fn Launch.jack(self) -> Body {
  Body { ..@ball(), radius: yard.jack_radius, weight: body.jack_weight }
}

// `done` is how many steps came before this one.
fn step(edit bodies: List<Body>, done: Int, footing_at: fn(Point) -> Footing) -> Traces {
  var traces = Traces {}
  for i in 0..bodies.size {
    if not bodies[i].is_moving { continue }
    bodies[i].advance(footing_at(bodies[i].place), edit traces)
    for j in 0..bodies.size {
      if j != i and bodies[i].is_level_with(bodies[j]) {
        bodies.edit_two(i, j, (edit a, edit b) => body.collide(edit a, edit b, edit traces))
      }
    }
  }

  if done == most_steps - 1 {
    for edit one in bodies { one.stop_creeping() }
  }

  traces
}

// Where everything would end up. The thrown ball comes last, after those that were `lying` there.
pub fn outcome(lying: [Body], launch: Launch, footing_at: fn(Point) -> Footing) -> List<Body> {
  at_rest(lying + [launch.ball()], footing_at)
}

// Where the jack would stop. It's thrown onto an empty yard.
pub fn jack_outcome(launch: Launch, footing_at: fn(Point) -> Footing) -> Point {
  at_rest([launch.jack()], footing_at)[0].place
}

fn at_rest(take start: List<Body>, footing_at: fn(Point) -> Footing) -> List<Body> {
  var bodies = start
  for done in 0..most_steps {
    _ = step(edit bodies, done, footing_at)
    if not bodies.any(it => it.is_moving) { break }
  }

  bodies
}

pub data Frame { bodies: List<Body>, traces: Traces }

// Every step of the throw, to be played back.
pub fn film(lying: [Body], launch: Launch, ground: Ground) -> List<Frame> {
  claim not result.is_empty()
  claim every frame in result { frame.bodies.size == lying.size + 1 }

  film_from(lying + [launch.ball()], ground)
}

pub fn jack_film(launch: Launch, ground: Ground) -> List<Frame> {
  claim not result.is_empty()
  claim every frame in result { frame.bodies.size == 1 }

  film_from([launch.jack()], ground)
}

fn film_from(take start: List<Body>, ground: Ground) -> List<Frame> {
  claim not result.is_empty()
  claim every frame in result { frame.bodies.size == start.size }

  var bodies = start, frames = List<Frame>()
  for done in 0..most_steps {
    traces = step(edit bodies, done, place => ground.footing(place))
    frames.push(Frame { bodies, traces })
    if not bodies.any(it => it.is_moving) { break }
  }

  frames
}
