// Starting a match, and how to play.
import widgets/dialog { Dialog }
import widgets/shortcuts
import ../keys
import ../play
import ../rules/game { Goal }
import ../rules/neighbor { Neighbor }
import ../save
import ./portrait { Portrait }

const goals: List<Goal> = [3, 7, 13]

pub view NewMatch(on.close) {
  var opponent = play.opponent
  var goal: Goal = play.current.goal

  <Dialog class="new-match" aria-label="A new match" on.close={on.close()}>
    <form
      on.submit={
        play.start(@opponent, @goal)
        on.close()
      }
    >
      // The focus starts here, since its ring on a neighbor would look like a choice.
      <h2 tabindex="-1" autofocus>"Who will you play?"</h2>
      <div class="neighbors" role="group" aria-label="Neighbor">
        for who in Neighbor.all {
          <button type="button" aria-pressed={who == @opponent} on.click={@opponent = who}>
            <Portrait who={who}/>
            <strong>{who.label}</strong>
            <small>{who.manner}</small>
          </button>
        }
      </div>
      <div class="segmented" role="group" aria-label="Length of the match">
        for points in goals {
          <button type="button" aria-pressed={points == @goal} on.click={@goal = points}>
            "First to {points}"
          </button>
        }
      </div>
      if save.is_behind {
        <p class="alert warning">
          "This replaces the match in your other tab, and rakes the yard."
        </p>
      } else if play.has_begun and play.phase is not :won(_) {
        <p class="alert warning">"This gives up the match that you're in, and rakes the yard."</p>
      }
      <footer>
        <button type="button" on.click={on.close()}>"Cancel"</button>
        <button class="primary">"Start"</button>
      </footer>
    </form>
  </Dialog>
}

pub view Help(on.close) {
  <Dialog class="help" aria-label="How to play" on.close={on.close()}>
    <h2 tabindex="-1" autofocus>"How to play"</h2>
    <p>
      "You each have four steel balls to throw at the little yellow jack. The side lying farther "
      "from it throws next, while it has balls left. A round scores a point for each ball that's "
      "closer than the opponent's best. A ball counts “by a hair” when it's closer by so little "
      "that the two lengths read the same."
    </p>
    <p>
      <strong>"Whoever opens throws the jack. "</strong>
      "You open the first round, and whoever scores opens the next. The jack is rolled once, and has "
      "to stop on the chalked ground: 4 to 7 m from the circle, and at least 50 cm from each side "
      "board. If it misses, the other side places it by hand, anywhere inside the chalk. Either way "
      "the opener throws the first ball, and the jack then stays in play wherever it's knocked."
    </p>
    <p>
      <strong>"You may keep your last balls. "</strong>
      "Once your neighbor has thrown all four, “End the round” brings the measure at once, as long "
      "as you hold at least one point. Or throw on, and end it after a later ball. While you lie "
      "farther, or in a dead heat, you have to throw. The next round opens with four balls each."
    </p>
    <p>
      <strong>"Drag on the yard to aim. "</strong>
      "The cross is where your ball will land, and the ring is where it would stop on fresh, level "
      "ground. Loft and backspin bring the two together, but a high throw is harder to place."
    </p>
    <p>
      <strong>"Nobody rakes. "</strong>
      "Grooves steer a ball and carry it farther. Craters catch a slow one, and kick a falling one "
      "aside. The darker patches are damp hollows, which a ball drifts toward."
    </p>
    <details>
      <summary>"Keys"</summary>
      <shortcuts.Sheet commands={keys.commands}/>
    </details>
    <footer><button class="primary" on.click={on.close()}>"Back to the yard"</button></footer>
  </Dialog>
}
