// The canvas that the match is played on.
import browser
import icons { Icon }
import vectors { vec2 }
import ../commentary
import ../draw/balls
import ../draw/camera { Camera, Pixel }
import ../draw/framing
import ../draw/relief
import ../draw/scene { Painter, Scene }
import ../hand
import ../motion
import ../neighbors_turn
import ../play
import ../rules/aim { Aim }
import ../rules/body { Body }
import ./graphics

// What was last painted.
var shown: Scene? = none

live lined_up = in_hand()

// The ball or the jack that's about to be thrown.
fn in_hand() -> Body? {
  launch = if play.is_players_turn { hand.launch } else { try neighbors_turn.plan?.launch }
  match play.phase {
    :opening(_) => launch.jack()
    :aiming(_) => launch.ball()
    else => none
  }
}

// This paints only when something has changed, so a yard at rest costs next to nothing.
fn animate(canvas: HTMLCanvasElement) {
  graphics.watch(canvas)
  painter = Painter(canvas)
  var last_frame = await Window.next_frame(), seconds = 0.0
  loop {
    changed = motion.take_changed_ground()
    if changed is some(patch) {
      painter.earth.relight(play.current.ground, patch, relief.afternoon)
    }

    next = next_scene(canvas, seconds)
    if changed is not none or @shown != next { painter.paint(next) }
    @shown = next

    now = await Window.next_frame()
    seconds = motion.seconds_between(last_frame, now)
    last_frame = now
  }
}

fn next_scene(canvas: HTMLCanvasElement, seconds: F64) -> Scene {
  box = canvas.get_bounding_client_rect()
  size = vec2(max(box.width, 1.0), max(box.height, 1.0))
  Scene {
    size,
    pixel_ratio: min(window.device_pixel_ratio, 2.0),
    graphics_restarts: graphics.restarts,
    camera: next_camera(size, seconds),
    pieces: balls.pieces(play.current, in_hand: @lined_up),
    shows_fair_ground: not play.is_jack_in_play,
    lined_up: @lined_up,
    mark: if play.is_players_turn and hand.is_placing { hand.current.target() } else { none },
    measured: if play.is_round_over { play.current.round } else { none },
  }
}

fn next_camera(size: Pixel, seconds: F64) -> Camera {
  may_glide = not Window.matches_media("(prefers-reduced-motion: reduce)")
  goal = if play.is_round_over {
    framing.on_the_head(size, play.current)
  } else if not play.is_jack_in_play {
    if hand.can_walk and hand.is_walked_up {
      framing.on_the_fair_ground(size)
    } else {
      Camera.wide(size)
    }
  } else if hand.can_walk and hand.is_walked_up {
    framing.on_the_jack(size, play.current.round.jack.point())
  } else if motion.is_watching and may_glide {
    framing.on_the_throw(size, play.current)
  } else {
    Camera.wide(size)
  }

  last = @shown else return goal
  if may_glide and last.size == size { framing.eased(last.camera, goal, seconds) } else { goal }
}

// The pointer that's aiming, and the aim to go back to if it's interrupted.
type Drag { pointer: Int, before: Aim, is_for_ball: Bool }

pub view YardView() {
  var drag: Drag? = none

  fn grab(event: PointerEvent) {
    if event.button != 0 or @drag is not none or not play.is_players_turn { return }
    @drag = Drag { pointer: event.id, before: hand.current, is_for_ball: play.is_jack_in_play }
    follow(event)
  }

  fn follow(event: PointerEvent) {
    if @drag?.pointer != event.id or not play.is_players_turn { return }
    seen = @shown else return
    pixel = vec2(event.x, event.y)
    ball = if hand.current.style.is_shot {
      balls.under(seen.camera, seen.pieces, pixel)
    } else {
      none
    }

    hand.set(hand.current.toward(ball else seen.camera.ground_at(pixel)))
  }

  fn cancel(event: PointerEvent) {
    if @drag?.pointer != event.id { return }
    dropped = @drag.take() else return
    if dropped.is_for_ball == play.is_jack_in_play { hand.set(dropped.before) }
  }

  <canvas
    id="yard"
    tabindex="-1"
    class="yard"
    class.aiming={play.is_players_turn}
    role="img"
    aria-label="The yard. {commentary.scene(play.current, play.opponent.label)}"
    on.mount={await animate(element)}
    on.pointerdown={grab(event)}
    on.pointermove={follow(event)}
    on.pointerup={if @drag?.pointer == event.id { @drag = none }}
    on.pointercancel={cancel(event)}
  ></canvas>
  if hand.can_walk {
    <button class="walk small" on.click={hand.walk()}>
      <Icon name={icons.footprints}/>
      if hand.is_walked_up { "Walk back" } else { "Walk up" }
    </button>
  }
}
