// Boules in the Vineyard. The rules are in rules/, the state is in the files beside this one, the
// canvas is painted by draw/, and the rest of the page is in views/.
import icons { Icon }
import widgets/tooltips { Tooltips }
import ./banter
import ./commentary
import ./hand
import ./keys
import ./neighbors_turn
import ./play
import ./rules/diary { Diary }
import ./rules/game { Game }
import ./rules/round { Round }
import ./save
import ./sounds
import ./views/controls { Controls, Ending }
import ./views/dialogs { Help, NewMatch }
import ./views/finale { Finale }
import ./views/portrait { Portrait }
import ./views/scoreboard { Behind, History, Measure, Scoreboard }
import ./views/yard_view { YardView }

// Each move comes by way of play.make, which saves it, or else from a save's replay.
claim never uses Game.throw except [Game.make, Diary.replay]
claim never uses Game.throw_jack except [Game.make, Diary.replay]
claim never uses Game.place_jack except [Game.make, Diary.replay]
claim never uses Game.end_round except [Game.make, Diary.replay]
claim never uses Game.make except [play.make]
claim never uses play.make except [play.throw, play.place_jack, play.end_round]

// No handler or task throws for the other side, or gets round a hand's shake.
claim never uses play.throw except [
  hand.throw,
  neighbors_turn.throw_ball,
  neighbors_turn.throw_jack,
]

claim never uses play.place_jack except [hand.place_jack, neighbors_turn.place_jack]

// A round is only ended early by the player's button, and never without being scored.
claim never uses hand.end_round except [Ending]
claim never uses play.end_round except [hand.end_round]
claim never uses Round.end_early except [Game.end_round]

// Only a move or a new match is saved, and a newer save is only loaded to go on from it.
claim never uses save.write except [play.make, play.start]
claim never uses save.load_again except [play.catch_up]

// A replay can end a round for a player who holds no point, so only opening a match may run one.
claim never uses Diary.replay except [save.resume, save.begin]

// Once the page has loaded, only the New match dialog or another tab's save can bring a new yard.
claim never uses Game.new except [save.resume, play.start, play.catch_up]
claim never uses play.start except [NewMatch]

var shows_help = false
var shows_new_match = false

view Page() {
  <main class="light" on.keydown={keys.press(event)} on.mousedown={keys.give_back_space(event)}>
    if play.shows_picture { <Finale on.again={@shows_new_match = true}/> } else { <Match/> }
    if @shows_help { <Help on.close={@shows_help = false}/> }
    if @shows_new_match { <NewMatch on.close={@shows_new_match = false}/> }
    <Tooltips/>
  </main>
}

view Match() {
  <div class="game">
    <Masthead/>
    <Scoreboard/>
    <div class="stage">
      <YardView/>
      if save.is_behind {
        <Behind/>
      } else if play.is_round_over {
        <Measure/>
      } else if not (play.has_begun or play.is_jack_in_play or hand.is_walked_up) {
        <p class="hint">"Drag the ring to where you want the jack."</p>
      } else if play.is_jack_in_play and not play.has_thrown_ball {
        <p class="hint">"Drag the ring up to the jack, then throw."</p>
      }
    </div>
    <Talk/>
    <Controls/>
  </div>
}

view Masthead() {
  <header class="masthead">
    <h1>"Boules " <small>"in the Vineyard"</small></h1>
    <button
      class="ghost icon"
      aria-label="Sound"
      aria-pressed={not sounds.is_muted}
      data-tip="Sound"
      on.click={sounds.toggle()}
    >
      <Icon name={if sounds.is_muted { icons.volume_x } else { icons.volume_2 }}/>
    </button>
    <button
      class="ghost icon"
      aria-label="Help"
      data-tip="How to play"
      on.click={@shows_help = true}
    >
      <Icon name={icons.circle_question_mark}/>
    </button>
    <button class="small" on.click={@shows_new_match = true}>"New match"</button>
  </header>
}

view Talk() {
  <div class="talk">
    <div class="standing" role="status">
      <h2>{commentary.headline(play.current, play.opponent.label)}</h2>
      <p class="muted">{commentary.detail(play.current, play.opponent.label)}</p>
    </div>
    <Ending/>
    <History/>
    <p class="banter">
      <Portrait who={play.opponent}/>
      <q>{banter.remark(play.current, play.opponent)}</q>
    </p>
  </div>
}
