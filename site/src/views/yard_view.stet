// The canvas that the match is played on.
import browser
import vectors { vec2 }
import ../draw/balls
import ../draw/camera { Camera }
import ../draw/relief
import ../draw/scene { Painter, Scene }
import ../hand
import ../play
import ../rules/flight { Launch }

live lined_up: Launch? = if play.is_players_turn { hand.launch } else { play.plan?.launch }

// This paints only when something has changed, so a yard at rest costs next to nothing.
fn animate(canvas: HTMLCanvasElement) {
  painter = Painter(canvas)
  var shown: Scene? = none
  loop {
    if play.take_changed_ground() is some(patch) {
      painter.earth.relight(play.current.ground, patch, relief.afternoon)
      shown = none
    }

    size = vec2(F64(max(canvas.client_width, 1)), F64(max(canvas.client_height, 1)))
    next = Scene {
      size,
      pixel_ratio: min(window.device_pixel_ratio, 2.0),
      camera: Camera.wide(size),
      pieces: balls.pieces(play.current, in_hand: @lined_up),
      lined_up: @lined_up,
    }

    if shown != next { painter.paint(next) }
    shown = next
    _ = await Window.next_frame()
  }
}

pub view YardView() {
  <canvas class="yard" role="img" aria-label="The yard" on.mount={await animate(element)}></canvas>
}
