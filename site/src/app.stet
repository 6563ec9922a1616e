import ./hand
import ./play
import ./views/yard_view { YardView }

view Page() {
  <main class="game light">
    <header class="masthead">
      <h1>"Boules " <small>"in the Vineyard"</small></h1>
    </header>
    <div class="stage"><YardView/></div>
    <div class="controls">
      <button class="primary" disabled={not play.is_players_turn} on.click={hand.throw()}>
        "Throw"
      </button>
      if play.phase == :round_over { <button on.click={play.next_round()}>"Next round"</button> }
    </div>
  </main>
}
