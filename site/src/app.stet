import browser
import vectors { vec2 }
import ./draw/camera { Camera }
import ./draw/relief
import ./draw/scene { Painter, Scene }
import ./rules/ground { Ground }

fn show_yard(canvas: HTMLCanvasElement) {
  painter = Painter(canvas)
  size = vec2(940.0, 800.0)
  painter.earth.relight(Ground(1), ground.whole_yard, relief.afternoon)
  painter.paint(Scene { size, pixel_ratio: 1.0, camera: Camera.wide(size) })
}

view Page() {
  <canvas role="img" aria-label="The yard" on.mount={show_yard(element)}></canvas>
}
