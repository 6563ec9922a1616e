// Keeps a lit picture of the ground, and lays it out in perspective.
import browser
import vectors { vec2 }
import ../rules/ground { Ground, Patch, cell_size, columns }
import ../rules/yard
import ./camera { Camera }
import ./pen { Pen, sheet }
import ./relief { Light }
import ./soil { Soil }

pub type Earth { picture: Pen, soil: Soil }

pub fn Earth.new() -> Earth {
  Earth { picture: sheet(F64(columns), F64(ground.rows)), soil: Soil() }
}

// Lights a patch afresh, along with any ground that it could throw a shadow on.
pub fn Earth.relight(self, marked: Ground, changed: Patch, light: Light) {
  patch = changed.widened(relief.shadow_reach)
  bytes = Uint8ClampedArray(relief.pixels(marked, @soil, patch, light))
  @picture.put_image_data(ImageData(bytes, patch.width()), patch.left, patch.top)
}

// A 2D canvas has no perspective, so the picture is copied in thin strips, each at its own scale.
// The strips are whole pixels of the screen, or there would be hairlines between them.
pub fn Earth.draw(self, pen: Pen, camera: Camera, pixel_ratio: F64) {
  picture = @picture.canvas
  strip = (2.0 * pixel_ratio).ceil() / pixel_ratio
  strips = (F64(pen.canvas.height) / pixel_ratio / strip).ceil().to_int_clamped()
  for i in 0..strips {
    top = F64(i) * strip
    far = min(camera.ground_at(vec2(0.0, top)).y, yard.length)
    near = max(camera.ground_at(vec2(0.0, top + strip)).y, 0.0)
    if far <= near { continue }

    middle = (near + far) / 2.0
    (left, width) = (camera.project(vec2(0.0, middle)).x, yard.width * camera.scale_at(middle))
    (row, rows) = (near / cell_size, (far - near) / cell_size)

    // The picture's rows run away from the thrower, which is up the screen.
    pen.scale(1, -1)
    pen.draw_image(picture, 0, row, columns, rows, left, -top - strip, width, strip)
    pen.scale(1, -1)
  }
}

// Draws it with no perspective, on a pen whose units are meters.
pub fn Earth.draw_flat(self, pen: Pen) {
  pen.image_smoothing_quality = :high
  pen.draw_image(@picture.canvas, 0, 0, yard.width, yard.length)
}
