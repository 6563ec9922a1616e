// The picture that a match ends with: the yard from above, by a sun that has nearly set.
import browser
import vectors { vec2, vec3 }
import ../rules/game { Game }
import ../rules/ground
import ../rules/yard { Point }
import ./balls { Piece }
import ./camera { Pixel }
import ./earth { Earth }
import ./pen { Pen, line, oval, spoke }
import ./relief { Light }

const margin = 40.0
const pixels_a_meter = 190.0
const serif = `"Iowan Old Style", "Palatino Linotype", Georgia, "Liberation Serif", serif`

pub data Caption { title: Text, detail: Text }

// The yard lies on its side with the circle at the left, or upright with it at the bottom.
pub table Layout | width: Int | height: Int {
  sideways       | 1600       | 920
  upright        | 840        | 1680
}

// Which way something on the ground points in the picture.
fn Layout.turned(self, way: Point) -> Pixel {
  if self == :upright { vec2(way.x, -way.y) } else { vec2(way.y, way.x) }
}

fn Layout.pixel_of(self, place: Point) -> Pixel {
  top_left = vec2(0.0, if self == :upright { yard.length } else { 0.0 })
  @turned(place - top_left) * pixels_a_meter + margin
}

// `bearing` is where the sun is, in degrees clockwise from the yard's left in either layout.
fn raking_light(bearing: Int) -> Light {
  Light {
    toward: spoke(F64(180 - bearing).to_radians()),
    rise: 0.15,
    shade: vec3(40.0, 31.0, 45.0),
    sun: vec3(112.0, 69.0, 24.0),
  }
}

pub fn paint(pen: Pen, layout: Layout, earth: Earth, game: Game, bearing: Int, caption: Caption) {
  // A trace of the last painting would otherwise show through the smoothed earth.
  pen.clear_rect(0, 0, layout.width, layout.height)
  light = raking_light(bearing)
  earth.relight(game.ground, ground.whole_yard, light)
  across = layout.turned(vec2(pixels_a_meter, 0.0))
  along = layout.turned(vec2(0.0, pixels_a_meter))
  origin = layout.pixel_of(vec2(0.0, 0.0))
  pen.set_transform(across.x, across.y, along.x, along.y, origin.x, origin.y)
  earth.draw_flat(pen)
  pen.reset_transform()
  circle =
    List.filled_by(61, i => yard.circle + spoke(F64(6 * i).to_radians()) * yard.circle_radius)
  line(pen, circle.map(place => layout.pixel_of(place)), 3.0, "rgb(255 240 210 / 0.45)")
  paint_balls(pen, layout, balls.pieces(game), light)
  paint_dusk(pen, layout, light)
  paint_mount(pen, layout, caption)
}

fn paint_balls(pen: Pen, layout: Layout, pieces: [Piece], light: Light) {
  sunward = layout.turned(light.toward)
  tilt = sunward.y.atan2(sunward.x)
  for piece in pieces {
    radius = piece.body.radius * pixels_a_meter
    middle = layout.pixel_of(piece.body.place - light.toward * (4.0 * piece.body.radius))
    oval(pen, middle, 4.8 * radius, radius, "rgb(25 16 30 / 0.6)", tilt: tilt)
  }

  for piece in pieces {
    balls.draw(pen, piece, layout.pixel_of(piece.body.place), piece.body.radius * pixels_a_meter)
  }
}

// The light fails on the side that's away from the sun.
fn paint_dusk(pen: Pen, layout: Layout, light: Light) {
  middle = vec2(yard.width, yard.length) / 2.0
  near = layout.pixel_of(middle + light.toward * 4.0)
  far = layout.pixel_of(middle - light.toward * 4.0)
  wash = pen.create_linear_gradient(near.x, near.y, far.x, far.y)
  wash.add_color_stop(0, "rgb(255 190 90 / 0.22)")
  wash.add_color_stop(0.45, "rgb(120 70 50 / 0)")
  wash.add_color_stop(1, "rgb(24 14 44 / 0.6)")
  pen.fill_style = wash
  pen.fill_rect(0, 0, layout.width, layout.height)
}

fn paint_mount(pen: Pen, layout: Layout, caption: Caption) {
  pen.fill_style = "#f6eddc"
  pen.begin_path()
  pen.rect(0, 0, layout.width, layout.height)
  opening = layout.turned(vec2(yard.width, yard.length) * pixels_a_meter).map(F64.abs)
  pen.rect(margin, margin, opening.x, opening.y)
  pen.fill(:evenodd)

  pen.fill_style = "#8a2440"
  pen.font = "bold 38px {serif}"
  pen.fill_text(caption.title, margin, layout.height - 68)
  pen.fill_style = "#5d4c3c"
  pen.font = "italic 28px {serif}"
  pen.fill_text(caption.detail, margin, layout.height - 30)
}
