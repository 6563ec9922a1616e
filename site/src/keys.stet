// What the keyboard does.
import browser
import widgets/shortcuts { Command }
import ./hand
import ./play
import ./rules/aim { Style }
import ./save

pub type Move = go | walk | turn(F64) | reach(F64) | loft(Int) | backspin(Int) | style(Style)

pub const commands: List<Command<Move>> = [
  Command { id: :go, label: "Throw, place, or go on", keys: "space" },
  Command { id: :walk, label: "Walk up, or back", keys: "z" },
  Command { id: :turn(-0.3), label: "Aim left", keys: "left" },
  Command { id: :turn(0.3), label: "Aim right", keys: "right" },
  Command { id: :reach(0.05), label: "Aim farther", keys: "up" },
  Command { id: :reach(-0.05), label: "Aim nearer", keys: "down" },
  Command { id: :loft(2), label: "More loft", keys: "w" },
  Command { id: :loft(-2), label: "Less loft", keys: "s" },
  Command { id: :backspin(5), label: "More backspin", keys: "d" },
  Command { id: :backspin(-5), label: "Less backspin", keys: "a" },
  Command { id: :style(:roll), label: "Roll", keys: "1" },
  Command { id: :style(:toss), label: "Toss", keys: "2" },
  Command { id: :style(:lob), label: "Lob", keys: "3" },
  Command { id: :style(:shoot), label: "Shoot", keys: "4" },
]

var listener = shortcuts.Listener()

pub fn press(event: KeyEvent) {
  if play.shows_picture { return }
  move = @listener.press(event, commands) else return
  match move {
    // Holding Space down mustn't throw one ball after another.
    :go => if not event.repeat { go() }
    :walk => hand.walk()
    :turn(degrees) => hand.nudge(degrees: degrees)
    :reach(meters) => hand.nudge(meters: meters)
    :loft(degrees) => hand.set_loft(hand.current.loft + degrees)
    :backspin(percent) => hand.set_backspin(hand.current.backspin + percent)
    :style(style) => hand.set(hand.current.in_style(style))
  }
}

// Space throws a ball, so a button needs this for Space to press it instead. It goes on the button
// itself, since an element round it that has a key handler can be left with the focus.
pub fn keep_space(event: KeyEvent) {
  if event.key == " " { event.stop_propagation() }
}

// Someone who clicks or taps a button, or backs out of that, and then presses Space means to throw.
// So the press leaves nothing with the focus, and a dialog that it opens has none to give back.
pub fn give_back_space(press: PointerEvent) {
  if browser.event_of(press.handle)?.target?.as<Element>()?.closest("button") is none { return }
  press.prevent_default()
  document.query_selector(":focus")?.blur()
}

fn go() {
  if save.is_behind {
    play.catch_up()
  } else if play.is_round_over {
    play.go_on()
  } else {
    hand.go()
  }
}
