// Puts the whole picture together, from the back to the front.
import browser
import ../rules/aim
import ../rules/body { Body }
import ../rules/round { Round }
import ../rules/yard { Point }
import ./balls { Piece }
import ./camera { Camera, Pixel }
import ./chalk
import ./earth { Earth }
import ./pen { Pen, pen_of }
import ./vineyard { Vineyard }

// All that can differ between frames, apart from the ground.
pub data Scene {
  size: Pixel,
  pixel_ratio: F64,
  // A scene differs from the same one before a restart, which wiped that off the canvas.
  graphics_restarts: Int,
  camera: Camera,
  pieces: List<Piece>,
  shows_fair_ground: Bool,
  lined_up: Body?,
  // Where the player would place the jack.
  mark: Point?,
  measured: Round?,
}

pub type Painter { pen: Pen, pub readonly earth: Earth, vineyard: Vineyard }

pub fn Painter.new(canvas: HTMLCanvasElement) -> Painter {
  Painter { pen: pen_of(canvas), earth: Earth(), vineyard: Vineyard() }
}

pub fn Painter.paint(self, scene: Scene) {
  @fit(scene.size, scene.pixel_ratio)
  @vineyard.draw_land(@pen, scene.camera, scene.size)
  @earth.draw(@pen, scene.camera, scene.pixel_ratio)
  @vineyard.draw_borders(@pen, scene.camera)
  chalk.draw_circle(@pen, scene.camera)
  if scene.shows_fair_ground { chalk.draw_fair_ground(@pen, scene.camera) }
  if scene.lined_up is some(body) { chalk.draw_guide(@pen, scene.camera, aim.rehearse(body)) }
  if scene.mark is some(mark) { chalk.draw_mark(@pen, scene.camera, mark) }
  if scene.measured is some(round) { chalk.draw_measure(@pen, scene.camera, round) }
  balls.draw_all(@pen, scene.camera, scene.pieces)
  if (scene.lined_up is not none or scene.shows_fair_ground)
      and scene.pieces.first() is some(jack) {
    chalk.draw_jack_pointer(@pen, scene.camera, jack.body)
  }
}

fn Painter.fit(self, size: Pixel, pixel_ratio: F64) {
  canvas = @pen.canvas
  width = (size.x * pixel_ratio).round().to_int_clamped()
  height = (size.y * pixel_ratio).round().to_int_clamped()
  if canvas.width != width or canvas.height != height {
    canvas.width = width
    canvas.height = height
  }

  @pen.set_transform(pixel_ratio, 0, 0, pixel_ratio, 0, 0)
}
