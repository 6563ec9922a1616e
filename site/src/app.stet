import ./commentary
import ./keys
import ./play
import ./views/controls { Controls }
import ./views/scoreboard { Measure, Scoreboard }
import ./views/yard_view { YardView }

view Page() {
  <main class="game light" on.keydown={keys.press(event)}>
    <header class="masthead">
      <h1>"Boules " <small>"in the Vineyard"</small></h1>
    </header>
    <Scoreboard/>
    <div class="stage">
      <YardView/>
      if play.is_round_over { <Measure on.done={play.next_round()}/> }
    </div>
    <div class="talk">
      <div class="standing" role="status">
        <h2>{commentary.headline(play.current, play.opponent.label)}</h2>
        <p class="muted">{commentary.reason(play.current.round, play.opponent.label)}</p>
      </div>
    </div>
    <Controls/>
  </main>
}
