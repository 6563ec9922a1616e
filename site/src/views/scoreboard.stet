// The score, the balls in hand, and the measure at the end of a round.
import ../commentary
import ../play
import ../rules/round { Ball, Side, balls_each }

fn name_of(side: Side) -> Text {
  if side == :player { "You" } else { play.opponent.label }
}

pub view Scoreboard() {
  <section class="scoreboard" aria-label="Score">
    <p class="progress">"Round {play.current.round_number()} · first to {play.current.goal}"</p>
    if commentary.whose_jack(play.current, play.opponent.label) is some(words) {
      <p class="whose">{words}</p>
    }
    for side in Side.all { <Tally side={side}/> }
  </section>
}

view Tally(side: Side) {
  round = play.current.round
  left = round.balls_left(side)

  <div class="tally {side.name}" class.up={(play.current.next_to_play() else round.turn()) == side}>
    <h2>{name_of(side)}</h2>
    <p class="points">"{play.current.score(side)}"</p>
    <div class="rack" role="img" aria-label="{left.with_noun("ball", "balls")} left">
      for i in 0..balls_each { <span class="ball" class.thrown={i >= left}></span> }
    </div>
    <p class="best">
      if round.best(side) is some(best) {
        "Best " <Length ball={best}/>
      } else {
        "None thrown"
      }
    </p>
  </div>
}

view Length(ball: Ball) {
  reading = commentary.reading(play.current.round, ball)

  <span>
    {reading.length}
    if reading.is_by_a_hair { " " <em class="hair">"by a hair"</em> }
  </span>
}

// The rounds so far, and who took each.
pub view History() {
  rounds = play.current.scored_rounds

  <ol class="history" aria-label="Rounds so far">
    for i, round in rounds key i {
      words = "Round {i + 1}: {commentary.result(round, play.opponent.label)}"
      <li
        class={round.leader()?.name}
        aria-label={words}
        data-tip={words}
        data-scorer={round.leader().map(name_of)}
      >
        "+{round.points(:player) + round.points(:neighbor)}"
      </li>
    }
  </ol>
}

// The balls that score, and the opponent's best, which they had to beat.
pub view Measure() {
  round = play.current.round

  <section class="placard measure" aria-label="The measure">
    <h2>{commentary.result(round, play.opponent.label)}</h2>
    <ol>
      for i, ball in round.measure() key i {
        <li class={ball.side.name} class.counts={round.counts(ball)}>
          <span class="ball" role="img" aria-label={name_of(ball.side)}></span>
          <Length ball={ball}/>
        </li>
      }
    </ol>
    <button class="primary" data-go autofocus on.click={play.go_on()}>
      if play.phase is :won(_) { "See the yard" } else { "Next round" }
    </button>
  </section>
}

// This takes the measure's place in a tab that has fallen behind another.
pub view Behind() {
  <section class="placard" aria-label="Another tab">
    <h2>"Play has gone on in another tab"</h2>
    <button class="primary" data-go autofocus on.click={play.catch_up()}>"Carry on here"</button>
  </section>
}
