// The marks that help a player, and aren't part of the ground.
import browser
import vectors { vec2 }
import ../rules/aim { Rehearsal }
import ../rules/body { Body }
import ../rules/jack { edge }
import ../rules/round { Round }
import ../rules/yard { Point }
import ./camera { Camera }
import ./pen { Pen, line, polygon, ring }

const white = "#fffaf0"

pub fn draw_circle(pen: Pen, camera: Camera) {
  ring(pen, camera, yard.circle, yard.circle_radius, 3.0, "rgb(255 250 240 / 0.55)")
}

pub fn draw_fair_ground(pen: Pen, camera: Camera) {
  corners = edge().map(place => camera.project(place))
  polygon(pen, corners, "rgb(255 250 240 / 0.07)")
  line(pen, corners, 2.5, "rgb(255 250 240 / 0.75)")
}

// A pointer over the jack, which is hard to find on a small screen.
pub fn draw_jack_pointer(pen: Pen, camera: Camera, jack: Body) {
  tip = camera.project(jack.place, height: jack.height + 0.13)
  corners = [tip, tip + vec2(-4.5, -8.0), tip + vec2(4.5, -8.0), tip]
  line(pen, corners, 2.0, "rgb(50 28 10 / 0.6)")
  polygon(pen, corners, "#ffe066")
}

// The arc of a throw, a cross where it lands, and a ring where it would stop on fresh ground.
pub fn draw_guide(pen: Pen, camera: Camera, throw: Rehearsal) {
  pen.save()
  pen.shadow_color = "rgb(30 15 5 / 0.7)"
  pen.shadow_blur = 3
  ring(pen, camera, throw.stop, 0.1, 2.5, white)
  for arm in [vec2(0.06, 0.07), vec2(-0.06, 0.07)] {
    line(
      pen,
      [camera.project(throw.landing - arm), camera.project(throw.landing + arm)],
      2.5,
      white,
    )
  }

  pen.shadow_blur = 0
  arc = throw.arc.map(point => camera.project(point.xy(), height: point.z))
  line(pen, arc, 2.0, "rgb(255 250 240 / 0.6)")
  pen.set_line_dash([0.1, 7.0])
  line(pen, throw.track.map(place => camera.project(place)), 3.0, white)
  pen.restore()
}

// Where the jack would be placed.
pub fn draw_mark(pen: Pen, camera: Camera, mark: Point) {
  ring(pen, camera, mark, 0.1, 4.5, "rgb(30 15 5 / 0.3)")
  ring(pen, camera, mark, 0.1, 2.5, white)
}

// A string to each ball that scores, and a circle through the best ball that they had to beat.
pub fn draw_measure(pen: Pen, camera: Camera, round: Round) {
  jack = round.jack.point()
  for ball in round.balls.filter(it => round.counts(it)) {
    line(pen, [camera.project(jack), camera.project(ball.spot.point())], 2.0, white)
    ring(pen, camera, ball.spot.point(), 0.1, 2.0, white)
  }

  scorer = round.leader() else return
  rival = round.best(scorer.other()) else return
  reach = (rival.spot.point() - jack).length()
  pen.set_line_dash([5.0, 7.0])
  ring(pen, camera, jack, reach, 1.5, "rgb(255 250 240 / 0.8)")
  pen.set_line_dash(List<F64>())
}
