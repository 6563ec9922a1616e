// Plays a throw out in real time, with its sounds, and notes where the ground has changed.
import ./play
import ./rules/body
import ./rules/ground { Patch }
import ./sounds

// The ground that has changed since it was last drawn.
var changed: Patch? = none

pub live is_watching = play.is_jack_in_play and (play.phase is :flying(_) or linger.running)

pub fn take_changed_ground() -> Patch? { @changed.take() }

task show_a_new_yard {
  restart on play.matches_taken_up

  @changed = ground.whole_yard
}

// Frame times are in milliseconds. A hidden tab gets no frames, so the gap is limited.
pub fn seconds_between(last_frame: F64, now: F64) -> F64 { min(now - last_frame, 250.0) / 1000.0 }

task move_balls {
  run while play.phase is :flying(_)

  var last_frame = await Window.next_frame(), steps_due = 0.0
  loop {
    now = await Window.next_frame()
    steps_due += seconds_between(last_frame, now) * F64(body.steps_a_second)
    last_frame = now
    while steps_due >= 1.0 {
      step()
      steps_due -= 1.0
    }
  }
}

fn step() {
  traces = play.advance() else return
  for dent in traces.dents { @changed = dent.patch().joined(@changed else dent.patch()) }
  for knock in traces.knocks { sounds.play(knock) }
  if play.phase is not :flying(_) and not play.current.round.balls.is_empty() { linger() }
}

// Everyone looks a moment longer at where the ball has stopped.
action linger() {
  restart if running

  await sleep(700ms)
}
