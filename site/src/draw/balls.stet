// The balls and the jack, with their shadows.
import browser
import math { pi, tau }
import vectors { vec2 }
import ../rules/body { Body }
import ../rules/game { Game }
import ../rules/round { Side }
import ./camera { Camera, Pixel }
import ./pen { Pen, oval, stroke }
import ../rules/yard { Point }

// A steel ball mirrors the sky above, the dark horizon, and the earth below.
pub table Finish | sky: Str  | middle: Str | horizon: Str | earth: Str | band: Str {
  bright         | "#f4f9ff" | "#b4c3d1"   | "#4d5966"    | "#a08d78"  | "#1d6fd0"
  dark           | "#a8969a" | "#4f3f45"   | "#1c1418"    | "#55392b"  | "#f0485f"
  boxwood        | "#fff8c9" | "#ffd83d"   | "#d99a14"    | "#9c6510"  | "transparent"
}

pub data Piece { body: Body, finish: Finish }

fn finish_of(side: Side) -> Finish {
  if side == :player { :bright } else { :dark }
}

// The jack and every ball in play, with any that's about to be thrown.
pub fn pieces(game: Game, in_hand: Body? = none) -> List<Piece> {
  var finishes = [Finish.boxwood] + game.round.balls.map(ball => finish_of(ball.side))
  if game.round.turn() is some(side) { finishes.push(finish_of(side)) }
  var bodies = game.bodies()
  if in_hand is some(body) { bodies.push(body) }
  List.filled_by(bodies.size, i => Piece { body: bodies[i], finish: finishes[i] })
}

// The jack comes first, as it does from `pieces`.
pub fn draw_all(pen: Pen, camera: Camera, all: [Piece]) {
  for piece in all { draw_shadow(pen, camera, piece.body) }
  for piece in all.sorted_by(it => nearness(it.body)) {
    draw(pen, piece, center_of(camera, piece.body), radius_of(camera, piece.body))
  }

  jack = all.first()?.body else return
  covering = all[1..].map(it => it.body).filter(ball => covers(camera, ball, jack))
  draw_outline(pen, camera, jack, covering)
}

// What's nearer is drawn later.
fn nearness(body: Body) -> F64 { body.height - body.place.y }

fn covers(camera: Camera, ball: Body, jack: Body) -> Bool {
  apart = (center_of(camera, ball) - center_of(camera, jack)).length()
  nearness(ball) >= nearness(jack) and apart < radius_of(camera, ball) + radius_of(camera, jack)
}

// The jack's edge, where it's hidden by these balls. It's hollow, so the jack still looks to be
// behind them, and has a dark border to show against bright steel.
fn draw_outline(pen: Pen, camera: Camera, jack: Body, covering: [Body]) {
  if covering.is_empty() { return }

  pen.save()
  pen.begin_path()
  for ball in covering {
    trace_disc(pen, center_of(camera, ball), radius_of(camera, ball) + 0.5)
  }

  pen.clip()

  radius = radius_of(camera, jack)
  width = (0.2 * radius).clamp(1.0, 2.0)
  pen.begin_path()
  trace_disc(pen, center_of(camera, jack), 0.94 * radius)
  stroke(pen, 1.9 * width, "rgb(40 22 8 / 0.6)")
  stroke(pen, width, Finish.boxwood.middle)
  pen.restore()
}

fn trace_disc(pen: Pen, center: Pixel, radius: F64) {
  pen.move_to(center.x + radius, center.y)
  pen.arc(center.x, center.y, radius, 0, tau)
}

// A ball is drawn a little low, so that it sits in its dent.
fn center_of(camera: Camera, body: Body) -> Pixel {
  camera.project(body.place, height: body.height + 0.7 * body.radius)
}

fn radius_of(camera: Camera, body: Body) -> F64 { body.radius * camera.scale_at(body.place.y) }

// The place of the ball that's drawn at a pixel, or just beside it.
pub fn under(camera: Camera, all: [Piece], pixel: Pixel) -> Point? {
  body = (try all.min_by(it => (center_of(camera, it.body) - pixel).length())).body
  if (center_of(camera, body) - pixel).length() > 1.4 * radius_of(camera, body) { return none }
  body.place
}

// The shadow stays under a ball in the air, where it shows how far the ball has gone.
fn draw_shadow(pen: Pen, camera: Camera, body: Body) {
  radius = radius_of(camera, body)
  down = radius * camera.flattening_at(body.place.y)
  color = "rgb(35 18 15 / {0.33 / (1.0 + 0.6 * body.height)})"
  foot = camera.project(body.place)
  oval(pen, foot + vec2(0.9 * radius, 0.3 * down), 1.6 * radius, down, color, tilt: 0.12)
  oval(pen, foot, 0.85 * radius, 0.85 * down, color)
}

pub fn draw(pen: Pen, piece: Piece, center: Pixel, radius: F64) {
  glint = center - vec2(0.36, 0.42) * radius
  shine = pen.create_radial_gradient(glint.x, glint.y, 0, center.x, center.y, radius)
  shine.add_color_stop(0.1, piece.finish.sky)
  shine.add_color_stop(0.5, piece.finish.middle)
  shine.add_color_stop(0.84, piece.finish.horizon)
  shine.add_color_stop(1, piece.finish.earth)
  pen.fill_style = shine
  pen.begin_path()
  pen.arc(center.x, center.y, radius, 0, tau)
  pen.fill()
  stroke(pen, 0.7, "rgb(30 18 12 / 0.6)")
  for quarter in [0.0, pi / 2.0] {
    draw_band(pen, center, radius, piece.body.angle + quarter, piece.finish.band)
  }

  oval(pen, glint, 0.2 * radius, 0.14 * radius, "rgb(255 255 255 / 0.9)", tilt: -0.7)
}

// The visible half of a painted ring, which tumbles as the ball rolls.
fn draw_band(pen: Pen, center: Pixel, radius: F64, angle: F64, color: Str) {
  bulge = (angle + 0.8).floor_mod(pi).cos()
  start = if bulge > 0.0 { 0.0 } else { pi }
  pen.begin_path()
  pen.ellipse(
    center.x,
    center.y,
    0.92 * radius,
    0.6 * radius * bulge.abs(),
    0.35,
    start,
    start + pi,
  )
  stroke(pen, 0.15 * radius, color)
}
