// The picture that a match ends with: the yard from above, by a sun that has nearly set.
import browser
import vectors { vec2, vec3 }
import ../rules/game { Game }
import ../rules/ground
import ../rules/yard { Point }
import ./balls { Piece }
import ./camera { Pixel }
import ./earth { Earth }
import ./pen { Pen, line, oval, spoke }
import ./relief { Light }

pub const width = 1600
pub const height = 920

const margin = 40.0
const pixels_a_meter = 190.0
const serif = `"Iowan Old Style", "Palatino Linotype", Georgia, "Liberation Serif", serif`

pub data Caption { title: Text, detail: Text }

// The yard lies on its side, with the circle at the left.
pub fn pixel_of(place: Point) -> Pixel { vec2(place.y, place.x) * pixels_a_meter + margin }

// `bearing` is where the sun is, in degrees clockwise from the top of the picture.
fn raking_light(bearing: Int) -> Light {
  Light {
    toward: spoke(F64(180 - bearing).to_radians()),
    rise: 0.15,
    shade: vec3(40.0, 31.0, 45.0),
    sun: vec3(112.0, 69.0, 24.0),
  }
}

pub fn paint(pen: Pen, earth: Earth, game: Game, bearing: Int, caption: Caption) {
  light = raking_light(bearing)
  earth.relight(game.ground, ground.whole_yard, light)
  pen.set_transform(0, pixels_a_meter, pixels_a_meter, 0, margin, margin)
  earth.draw_flat(pen)
  pen.reset_transform()
  circle = List.filled_by(61, i => yard.circle + spoke(F64(6 * i).to_radians()) * 0.26)
  line(pen, circle.map(pixel_of), 3.0, "rgb(255 240 210 / 0.45)")
  paint_balls(pen, balls.pieces(game), light)
  paint_dusk(pen, light)
  paint_mount(pen, caption)
}

fn paint_balls(pen: Pen, pieces: [Piece], light: Light) {
  tilt = light.toward.x.atan2(light.toward.y)
  for piece in pieces {
    radius = piece.body.radius * pixels_a_meter
    middle = pixel_of(piece.body.place - light.toward * (4.0 * piece.body.radius))
    oval(pen, middle, 4.8 * radius, radius, "rgb(25 16 30 / 0.6)", tilt: tilt)
  }

  for piece in pieces {
    balls.draw(pen, piece, pixel_of(piece.body.place), piece.body.radius * pixels_a_meter)
  }
}

// The light fails on the side that's away from the sun.
fn paint_dusk(pen: Pen, light: Light) {
  middle = vec2(yard.width, yard.length) / 2.0
  (near, far) = (pixel_of(middle + light.toward * 4.0), pixel_of(middle - light.toward * 4.0))
  wash = pen.create_linear_gradient(near.x, near.y, far.x, far.y)
  wash.add_color_stop(0, "rgb(255 190 90 / 0.22)")
  wash.add_color_stop(0.45, "rgb(120 70 50 / 0)")
  wash.add_color_stop(1, "rgb(24 14 44 / 0.6)")
  pen.fill_style = wash
  pen.fill_rect(0, 0, width, height)
}

fn paint_mount(pen: Pen, caption: Caption) {
  pen.fill_style = "#f6eddc"
  pen.begin_path()
  pen.rect(0, 0, width, height)
  pen.rect(margin, margin, yard.length * pixels_a_meter, yard.width * pixels_a_meter)
  pen.fill(:evenodd)

  pen.fill_style = "#8a2440"
  pen.font = "bold 38px {serif}"
  pen.fill_text(caption.title, margin, height - 68)
  pen.fill_style = "#5d4c3c"
  pen.font = "italic 28px {serif}"
  pen.fill_text(caption.detail, margin, height - 30)
}
