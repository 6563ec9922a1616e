// Perspective. The camera looks straight down the yard, so a row of the ground is a row of pixels.
import vectors { vec2 }
import ../rules/yard { Point }

// A place or a size on the canvas, in CSS pixels.
pub type Pixel = vectors.Vec2<F64>

// We look down on things, which makes them seem shorter.
pub const upright = 0.8

// The ground at `focus` is drawn at `anchor`, at `scale` pixels to the meter. The eye is
// `distance` meters back from there, and `elevation` meters up.
pub data Camera { focus: Point, anchor: Pixel, scale: F64, distance: F64, elevation: F64 }

// The whole yard, from behind the circle.
pub fn Camera.wide(size: Pixel) -> Camera {
  scale = min(size.x / 4.3, size.y * 0.195)
  anchor = vec2(size.x / 2.0, size.y * 0.505)
  Camera { focus: vec2(2.0, 4.0), anchor, scale, distance: 12.0, elevation: 1.02 * size.y / scale }
}

// As if standing over a spot. The eye is behind the near board even for a spot at the far one,
// since anything behind the eye would be drawn inside out.
pub fn Camera.close(size: Pixel, focus: Point) -> Camera {
  scale = min(size.x / 2.5, size.y / 2.5)
  anchor = vec2(size.x / 2.0, size.y * 0.45)
  Camera { focus, anchor, scale, distance: yard.length + 1.0, elevation: 6.5 }
}

pub fn Camera.mix(self, other: Camera, share: F64) -> Camera {
  Camera {
    focus: @focus.mix(other.focus, share),
    anchor: @anchor.mix(other.anchor, share),
    scale: @scale + (other.scale - @scale) * share,
    distance: @distance + (other.distance - @distance) * share,
    elevation: @elevation + (other.elevation - @elevation) * share,
  }
}

// Pixels to the meter, for something that's `y` meters down the yard.
pub fn Camera.scale_at(self, y: F64) -> F64 { @scale * @distance / (@distance + y - @focus.y) }

// How much a circle on the ground is flattened there.
pub fn Camera.flattening_at(self, y: F64) -> F64 { @elevation / (@distance + y - @focus.y) }

pub fn Camera.project(self, place: Point, height: F64 = 0.0) -> Pixel {
  scale = @scale_at(place.y)
  down = @elevation * (scale - @scale) - height * scale * upright
  @anchor + vec2((place.x - @focus.x) * scale, down)
}

// The ground that's drawn at a pixel. For the sky, that's somewhere far beyond the yard.
pub fn Camera.ground_at(self, pixel: Pixel) -> Point {
  offset = pixel - @anchor
  scale = max(@scale + offset.y / @elevation, @scale / 10.0)
  @focus + vec2(offset.x / scale, @distance * (@scale / scale - 1.0))
}

test "pointing at where a place is drawn finds that place" {
  size = each(vec2(940.0, 800.0), vec2(390.0, 420.0))
  camera = Camera.wide(size).mix(Camera.close(size, vec2(1.5, 6.0)), each(0.0, 0.4, 1.0))
  place = each(vec2(0.2, 7.9), vec2(3.0, 1.0))
  expect (camera.ground_at(camera.project(place)) - place).length() < 0.000001
}

test "the wide view holds the circle and the far corners" {
  size = each(vec2(940.0, 800.0), vec2(390.0, 420.0), vec2(768.0, 1000.0), vec2(2200.0, 900.0))
  pixel = Camera.wide(size).project(each(yard.circle, vec2(0.0, 8.0), vec2(4.0, 4.0)))
  expect 0.0 < pixel.x < size.x and 0.0 < pixel.y < size.y
}
