// The canvas that the match is played on.
import browser
import vectors { vec2 }
import ../draw/balls
import ../draw/camera { Camera }
import ../draw/relief
import ../draw/scene { Painter, Scene }
import ../hand
import ../play
import ../rules/aim { Aim }
import ../rules/flight { Launch }

// What was last painted.
var shown: Scene? = none

live lined_up: Launch? = if play.is_players_turn { hand.launch } else { play.plan?.launch }

// This paints only when something has changed, so a yard at rest costs next to nothing.
fn animate(canvas: HTMLCanvasElement) {
  painter = Painter(canvas)
  loop {
    if play.take_changed_ground() is some(patch) {
      painter.earth.relight(play.current.ground, patch, relief.afternoon)
      @shown = none
    }

    box = canvas.get_bounding_client_rect()
    size = vec2(max(box.width, 1.0), max(box.height, 1.0))
    next = Scene {
      size,
      pixel_ratio: min(window.device_pixel_ratio, 2.0),
      camera: Camera.wide(size),
      pieces: balls.pieces(play.current, in_hand: @lined_up),
      lined_up: @lined_up,
      measured: if play.is_round_over { play.current.round } else { none },
    }

    if @shown != next { painter.paint(next) }
    @shown = next
    _ = await Window.next_frame()
  }
}

// The pointer that's aiming, and the aim to go back to if it's interrupted.
type Drag { pointer: Int, before: Aim }

pub view YardView() {
  var drag: Drag? = none

  fn grab(event: PointerEvent) {
    if event.button != 0 or @drag is not none or not play.is_players_turn { return }
    @drag = Drag { pointer: event.id, before: hand.current }
    follow(event)
  }

  fn follow(event: PointerEvent) {
    if @drag?.pointer != event.id or not play.is_players_turn { return }
    seen = @shown else return
    hand.set(hand.current.toward(seen.camera.ground_at(vec2(event.x, event.y))))
  }

  fn cancel(event: PointerEvent) {
    if @drag?.pointer == event.id and @drag.take() is some(dropped) { hand.set(dropped.before) }
  }

  <canvas
    class="yard"
    class.aiming={play.is_players_turn}
    role="img"
    aria-label="The yard"
    on.mount={await animate(element)}
    on.pointerdown={grab(event)}
    on.pointermove={follow(event)}
    on.pointerup={if @drag?.pointer == event.id { @drag = none }}
    on.pointercancel={cancel(event)}
  ></canvas>
}
