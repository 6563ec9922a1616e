// Turns what a thrower means to do into how the ball leaves the hand. An aim is worked out for
// fresh, level ground, so allowing for the real yard is up to the thrower.
import random { Rng }
import vectors { Vec3 }
import ./body { Body, Traces }
import ./flight { Direction, Launch, Loft, Percent }
import ./ground { Footing }
import ./yard { Point }

// With a throw's widest direction, these reach every place in the far half of the yard, where the
// jack may have been knocked.
pub const nearest = 2.5
pub const farthest = 7.75

// A shot is aimed by where it lands, and the others by where they stop.
pub table Style | label: Str | loft: Loft | backspin: Percent | is_shot: Bool {
  roll          | "Roll"     | 12         | 0                 | false
  toss          | "Toss"     | 35         | 25                | false
  lob           | "Lob"      | 58         | 65                | false
  shoot         | "Shoot"    | 28         | 70                | true
}

// `distance` is in meters from the circle.
pub data Aim { style: Style, direction: Direction, distance: F64, loft: Loft, backspin: Percent }

pub fn Aim.new(style: Style, target: Point) -> Aim {
  Aim {
    style,
    direction: 0.0,
    distance: nearest,
    loft: style.loft,
    backspin: style.backspin,
  }.toward(target)
}

pub fn Aim.toward(self, target: Point) -> Aim {
  way = target - yard.circle
  @at(way.x.atan2(way.y).to_degrees(), way.length())
}

// Keeps both within reach, and rounds them as the page shows them.
pub fn Aim.at(self, direction: F64, distance: F64) -> Aim {
  Aim {
    ..self,
    direction: direction.round_to(1).clamp(-flight.widest, flight.widest),
    distance: distance.round_to(2).clamp(nearest, farthest),
  }
}

pub fn Aim.in_style(self, style: Style) -> Aim {
  Aim { ..self, style, loft: style.loft, backspin: style.backspin }
}

pub fn Aim.target(self) -> Point { yard.circle + flight.heading(@direction) * @distance }

// Finds the speed by halving the range that it could be in.
pub fn Aim.launch(self) -> Launch {
  var slow = 0.0, fast = flight.fastest
  for _ in 0..14 {
    speed = (slow + fast) / 2.0
    if @is_reached_by(@launch_at(speed)) { fast = speed } else { slow = speed }
  }

  @launch_at(fast)
}

fn Aim.launch_at(self, speed: F64) -> Launch {
  Launch { direction: @direction, speed, loft: @loft, backspin: @backspin }
}

fn Aim.is_reached_by(self, launch: Launch) -> Bool {
  var ball = launch.ball(), traces = Traces {}
  while ball.is_moving and not (@style.is_shot and traces.has_knock(:earth)) {
    ball.advance(Footing {}, edit traces)

    // If the target is beyond a board, the board will have to do.
    if traces.has_knock(:wood) { return @reach_of(ball.place) > 0.0 }
  }

  @reach_of(ball.place) >= @distance
}

fn Aim.reach_of(self, place: Point) -> F64 { (place - yard.circle).dot(flight.heading(@direction)) }

// A throw on fresh, level and empty ground. `arc` has the heights of its underside, and `track` is
// the way from `landing` to `stop`.
pub data Rehearsal { arc: List<Vec3<F64>>, landing: Point, track: List<Point>, stop: Point }

// `thrown` is a ball or the jack, as it leaves the hand.
pub fn rehearse(thrown: Body) -> Rehearsal {
  var ball = thrown, arc = List<Vec3<F64>>(), traces = Traces {}
  while not traces.has_knock(:earth) {
    ball.advance(Footing {}, edit traces)
    arc.push(Vec3.of(ball.place, ball.height))
  }

  var track: List<Point> = [ball.place]
  while ball.is_moving {
    ball.advance(Footing {}, edit traces)
    track.push(ball.place)
  }

  Rehearsal { arc, landing: track[0], track, stop: ball.place }
}

// No hand is perfectly steady, and a higher throw is harder to judge. The player's `shake` is 1.
pub fn wobbled(launch: Launch, shake: F64, edit rng: Rng) -> Launch {
  spread = shake * (0.45 + F64(launch.loft) / 45.0)
  turn = rng.normal().clamp(-2.0, 2.0) * 0.6 * spread
  error = rng.normal().clamp(-2.0, 2.0) * 0.007 * spread
  launch.varied(turn, 1.0 + error)
}
