// The panel in which the player shapes a throw.
import ../commentary
import ../hand
import ../play
import ../rules/aim { Style }
import ../rules/flight

table advice(style: Style) -> Str {
  :roll  => "Steadiest, but it follows every groove."
  :toss  => "Clears the near ground, and rolls the rest."
  :lob   => "Flies over it all, and leaves a crater."
  :shoot => "Put the cross on a ball to knock it away."
}

// Each style's path, as seen from the side.
table sketch(style: Style) -> Literal {
  :roll  => "M3 14 Q9 12 14 20 H41"
  :toss  => "M3 14 Q15 -2 27 20 H41"
  :lob   => "M3 16 Q22 -14 37 20 H41"
  :shoot => "M3 14 Q20 2 34 17 M37 18 a2.5 2.5 0 1 0 0 -0.1"
}

pub view Controls() {
  wanted = hand.current

  <section class="controls" class.for-jack={not play.is_jack_in_play} aria-label="Your throw">
    if play.is_jack_in_play { <Styles/> } else { <JackAdvice/> }
    <Dial label="Direction" reading={commentary.direction(wanted.direction)}>
      <input
        type="range"
        aria-label="Direction"
        min={-flight.widest}
        max={flight.widest}
        step="0.1"
        value={F64(wanted.direction)}
        on.input={hand.set(hand.current.at(value, hand.current.distance))}
      />
    </Dial>
    <Dial label="Distance" reading="{wanted.distance.to_fixed(2)} m">
      <input
        type="range"
        aria-label="Distance"
        min={aim.nearest}
        max={aim.farthest}
        step="0.01"
        value={wanted.distance}
        on.input={hand.set(hand.current.at(hand.current.direction, value))}
      />
    </Dial>
    if play.is_jack_in_play { <LoftAndBackspin/> }
    <button
      class="primary throw"
      data-go
      disabled={not hand.can_go}
      aria-describedby={if play.is_jack_in_play { none } else { "jack-advice" }}
      on.click={hand.go()}
    >
      if play.is_jack_in_play {
        "Throw"
      } else if hand.is_placing {
        "Place the jack"
      } else {
        "Throw the jack"
      }
    </button>
  </section>
}

view Styles() {
  wanted = hand.current

  <div class="styles" role="group" aria-label="Kind of throw">
    for style in Style.all {
      <button
        aria-pressed={style == wanted.style}
        on.click={hand.set(hand.current.in_style(style))}
      >
        <svg viewBox="0 0 44 22" aria-hidden="true"><path d={sketch(style)}/></svg>
        {style.label}
      </button>
    }
  </div>
  <p class="advice muted">{advice(wanted.style)}</p>
}

view LoftAndBackspin() {
  wanted = hand.current

  <Dial label="Loft" reading="{wanted.loft}°">
    <input
      type="range"
      aria-label="Loft"
      min={flight.least_loft}
      max={flight.most_loft}
      value={Int(wanted.loft)}
      on.input={hand.set_loft(value)}
    />
  </Dial>
  <Dial label="Backspin" reading="{wanted.backspin}%">
    <input
      type="range"
      aria-label="Backspin"
      min="0"
      max="100"
      value={Int(wanted.backspin)}
      on.input={hand.set_backspin(value)}
    />
  </Dial>
}

// This always takes up its line, or the yard would move under the pointer as a warning came.
view JackAdvice() {
  is_ours = play.current.next_to_play() == :player

  <p id="jack-advice" class="jack-advice" role="status">
    if is_ours and hand.miss is some(miss) {
      <strong>{miss.label}</strong>
      if hand.is_placing { ": aim inside the chalk." } else { ": it's likely to miss." }
    } else if is_ours and hand.is_placing {
      "It will lie exactly in the ring."
    } else if is_ours {
      "It rolls low, and follows every groove."
    }
  </p>
}

// This stands clear of the yard, so that a double click can't reach the measure's button. Its words
// keep their element while they're empty, or a screen reader wouldn't notice them arrive.
pub view Ending() {
  <div class="ending">
    <p id="holding" role="status">
      if play.can_end_round { {commentary.holding(play.current.round)} }
    </p>
    if play.can_end_round {
      <button class="small" aria-describedby="holding" on.click={hand.end_round()}>
        "End the round"
      </button>
    }
  </div>
}

view Dial(label: Str, reading: Str, children: view()) {
  <label class="dial">
    <span>{label}</span>
    children()
    <span class="reading">{reading}</span>
  </label>
}
