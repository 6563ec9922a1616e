// What the keyboard does, and which control gets a key. The page passes each key and mouse press
// here, so a new button or slider needs no wiring. No key leaves an open dialog.
import browser
import widgets/shortcuts { Command }
import ./hand
import ./play
import ./rules/aim { Style }
import ./save

pub type Shortcut = go | walk | turn(F64) | reach(F64) | loft(Int) | backspin(Int) | style(Style)

pub const commands: List<Command<Shortcut>> = [
  Command { id: :go, label: "Throw, place, or go on", keys: "space" },
  Command { id: :walk, label: "Walk up, or back", keys: "z" },
  Command { id: :turn(-0.3), label: "Aim left", keys: "left" },
  Command { id: :turn(0.3), label: "Aim right", keys: "right" },
  Command { id: :reach(0.05), label: "Aim farther", keys: "up" },
  Command { id: :reach(-0.05), label: "Aim nearer", keys: "down" },
  Command { id: :loft(2), label: "More loft", keys: "w" },
  Command { id: :loft(-2), label: "Less loft", keys: "s" },
  Command { id: :backspin(5), label: "More backspin", keys: "d" },
  Command { id: :backspin(-5), label: "Less backspin", keys: "a" },
  Command { id: :style(:roll), label: "Roll", keys: "1" },
  Command { id: :style(:toss), label: "Toss", keys: "2" },
  Command { id: :style(:lob), label: "Lob", keys: "3" },
  Command { id: :style(:shoot), label: "Shoot", keys: "4" },
]

var listener = shortcuts.Listener()

pub fn press(event: KeyEvent) {
  if play.shows_picture or is_for_focused_control(event) { return }
  shortcut = @listener.press(event, commands) else return
  match shortcut {
    // Holding Space down mustn't throw one ball after another.
    :go => if not event.repeat { go() }
    :walk => hand.walk()
    :turn(degrees) => hand.nudge(degrees: degrees)
    :reach(meters) => hand.nudge(meters: meters)
    :loft(degrees) => hand.set_loft(hand.current.loft + degrees)
    :backspin(percent) => hand.set_backspin(hand.current.backspin + percent)
    :style(style) => hand.set(hand.current.in_style(style))
  }
}

fn go() {
  if save.is_behind {
    play.catch_up()
  } else if play.is_round_over {
    play.go_on()
  } else {
    hand.go()
  }
}

// A button that has the focus keeps Space, and a slider keeps the arrows. The exception is a button
// that's marked `data-go`, which does what Space does anyway, and so leaves that to the shortcut.
fn is_for_focused_control(event: KeyEvent) -> Bool {
  if event.key == " " { return is_on(event.handle, "button:not([data-go])") }
  event.key.starts_with("Arrow") and is_on(event.handle, "input[type=range]")
}

// Someone who clicks or taps a button of the match, or backs out of that, and then presses Space
// means to throw. So the press leaves nothing with the focus, and a dialog that it opens has none
// to give back.
pub fn give_back_space(press: PointerEvent) {
  if not is_on(press.handle, ".game button") { return }
  press.prevent_default()
  document.query_selector(":focus")?.blur()
}

fn is_on(event: EventHandle, selector: Literal) -> Bool {
  browser.event_of(event)?.target?.as<Element>()?.closest(selector) is not none
}

var showed_picture = false

// Play again goes with the picture, so it can't take the focus back from its dialog as New match
// does. The yard gets it instead.
task focus_yard_after_picture {
  restart on play.shows_picture

  if @showed_picture and not play.shows_picture { Window.focus("yard") }
  @showed_picture = play.shows_picture
}
