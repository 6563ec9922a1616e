// How one ball, or the jack, flies, lands, rolls and collides. A body doesn't know whose it is, so
// the ground can't favor either side.
import vectors { Vec3, vec2 }
import ./ground { Dent, Footing }
import ./yard { Point }

pub const gravity = 9.81
pub const steps_a_second = 240
const step_time = 1.0 / F64(steps_a_second)

// How quickly a rolling ball slows, in meters a second squared. A groove is the faster road.
const soft_drag = 1.35
const firm_drag = 1.05

// A ball digs into a steep wall as it climbs, which is how a crater can hold it.
const wall_drag = 70.0

pub const jack_weight = 0.2

const grip = 0.55

// Friction changes a ball's spin this many times as much as its velocity.
const spin_response = 2.0

// The share of its speed that a ball keeps when it bounces off each of these.
const earth_bounce = 0.12
const wood_bounce = 0.25
const steel_bounce = 0.8

// A groove is a row of shallow dents this far apart.
const groove_spacing = 0.012

const still: Point = vec2(0.0, 0.0)

pub type Material = earth | steel | wood

// A blow that can be heard.
pub data Knock { material: Material, speed: F64 }

// What the bodies did to their surroundings.
pub data Traces { dents: List<Dent> = [], knocks: List<Knock> = [] }

pub fn Traces.has_knock(self, material: Material) -> Bool {
  @knocks.any(knock => knock.material == material)
}

pub data Body {
  place: Point,
  radius: F64 = yard.ball_radius,
  // A steel ball weighs 1.
  weight: F64 = 1.0,
  // The gap between the body and the ground, and how fast it's growing.
  height: F64 = 0.0,
  climb: F64 = 0.0,
  velocity: Point = still,
  // The velocity at which its rotation would roll it. Backspin points back at the thrower.
  spin: Point = still,
  // How far it has rotated, in radians.
  angle: F64 = 0.0,
  // How far it has rolled since its last dent.
  unmarked: F64 = 0.0,
  slow_steps: Int = 0,
  is_moving: Bool = false,
}

pub fn Body.jack(place: Point) -> Body {
  Body { place, radius: yard.jack_radius, weight: jack_weight }
}

pub fn Body.center(self) -> Vec3<F64> { Vec3.of(@place, @height + @radius) }

pub fn Body.advance(edit self, footing: Footing, edit traces: Traces) {
  @place += @velocity * step_time
  @angle += @spin.y * step_time / @radius
  @stay_inside_boards(edit traces)
  if @height > 0.0 or @climb != 0.0 {
    @fall()
    if @height <= 0.0 { @land(footing, edit traces) }
  } else {
    @roll(footing)
    @press_groove(edit traces)
  }
}

fn Body.fall(edit self) {
  @height += (@climb - gravity * step_time / 2.0) * step_time
  @climb -= gravity * step_time
}

// The slope where it lands deflects the ball, so the wall of an old crater kicks it aside.
fn Body.land(edit self, footing: Footing, edit traces: Traces) {
  normal = Vec3.of(footing.slope * -1.0, 1.0).normalize_or_zero()
  impact = max(-Vec3.of(@velocity, @climb).dot(normal), 0.0)
  @height = 0.0
  @climb = if impact > 1.5 { impact * earth_bounce } else { 0.0 }
  @velocity += normal.xy() * (impact * 0.7)
  @rub(grip * impact)

  // Digging a crater uses up much of the ball's way.
  kept = 1.0 / (1.0 + 0.016 * impact * impact)
  @velocity *= kept
  @spin *= kept
  if impact > 1.0 {
    traces.dents.push(@crater(impact))
    traces.knocks.push(Knock { material: :earth, speed: impact * @weight })
  }
}

fn Body.crater(self, impact: F64) -> Dent {
  radius = @radius * (0.8 + 0.09 * impact)
  Dent { center: @place, radius, depth: 0.0006 * impact * impact * @weight, limit: 0.045 }
}

// Friction brings velocity and spin together, changing the velocity by no more than `most`.
fn Body.rub(edit self, most: F64) {
  slip = @velocity - @spin
  change = slip.normalize_or_zero() * min(most, slip.length() / (1.0 + spin_response))
  @velocity -= change
  @spin += change * spin_response
}

fn Body.roll(edit self, footing: Footing) {
  pull = footing.slope * (-gravity * spin_response / (1.0 + spin_response))
  uphill = max(footing.slope.dot(@velocity.normalize_or_zero()), 0.0)
  drag = soft_drag + (firm_drag - soft_drag) * footing.firmness + wall_drag * uphill * uphill
  @rub(grip * gravity * step_time)
  @velocity = slowed(@velocity + pull * step_time, drag * step_time)
  @spin = slowed(@spin + pull * step_time, drag * step_time)
  @come_to_rest()
}

// One slow moment isn't rest, since a ball also pauses before it rolls back down a wall.
fn Body.come_to_rest(edit self) {
  is_slow = @velocity.length() < 0.04 and @spin.length() < 0.04
  @slow_steps = if is_slow { @slow_steps + 1 } else { 0 }
  if @slow_steps < steps_a_second / 10 { return }

  @velocity = still
  @spin = still
  @is_moving = false
}

// Bodies that are wedged together in a hollow can keep jostling each other awake. This stops one
// that's only creeping, and leaves it where it lies.
pub fn Body.stop_creeping(edit self) {
  if @height > 0.001 or Vec3.of(@velocity, @climb).length() > 0.15 { return }

  self = Body { place: @place, radius: @radius, weight: @weight, angle: @angle }
}

fn slowed(velocity: Point, loss: F64) -> Point {
  speed = velocity.length()
  if speed <= loss { still } else { velocity * (1.0 - loss / speed) }
}

fn Body.press_groove(edit self, edit traces: Traces) {
  @unmarked += @velocity.length() * step_time
  if @unmarked < groove_spacing { return }

  // The depth follows the distance covered, so that the groove is even at any speed.
  depth = 0.065 * @unmarked * @weight
  traces.dents.push(Dent { center: @place, radius: @radius * 0.85, depth, limit: 0.016 })
  @unmarked = 0.0
}

fn Body.stay_inside_boards(edit self, edit traces: Traces) {
  x = @place.x.clamp(@radius, yard.width - @radius)
  y = @place.y.clamp(@radius, yard.length - @radius)
  inward = (vec2(x, y) - @place).normalize() else return
  @place = vec2(x, y)
  speed = -@velocity.dot(inward)
  if speed <= 0.0 { return }

  @velocity += inward * (speed * (1.0 + wood_bounce))
  @spin = @velocity
  traces.knocks.push(Knock { material: :wood, speed: speed * @weight })
}

// Two bodies can only touch if this is true, and it's much quicker to ask.
pub fn Body.is_level_with(self, other: Body) -> Bool {
  (@place.y - other.place.y).abs() < @radius + other.radius
}

// Bounces two bodies off each other, if they touch.
pub fn collide(edit a: Body, edit b: Body, edit traces: Traces) {
  between = b.center() - a.center()
  overlap = a.radius + b.radius - between.length()
  if overlap < 0.0001 { return }

  // A ball that comes down dead on top of another has to fall off to one side.
  normal = (between + vectors.vec3(0.00001, 0.0, 0.0)).normalize_or_zero()
  closing = max(Vec3.of(a.velocity - b.velocity, a.climb - b.climb).dot(normal), 0.0)
  material: Material = if a.weight == b.weight { :steel } else { :wood }
  kick = closing * (1.0 + if material == :steel { steel_bounce } else { wood_bounce })
  a_share = b.weight / (a.weight + b.weight)
  a.shove(normal * -a_share, overlap, kick, edit traces)
  b.shove(normal * (1.0 - a_share), overlap, kick, edit traces)
  if closing > 0.05 { traces.knocks.push(Knock { material, speed: closing }) }
}

fn Body.shove(edit self, along: Vec3<F64>, distance: F64, speed: F64, edit traces: Traces) {
  @place += along.xy() * distance
  @height = max(@height + along.z * distance, 0.0)
  @velocity += along.xy() * speed
  @climb += along.z * speed
  @is_moving = true
  @stay_inside_boards(edit traces)
}
