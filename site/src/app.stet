import ./keys
import ./views/controls { Controls }
import ./views/yard_view { YardView }

view Page() {
  <main class="game light" on.keydown={keys.press(event)}>
    <header class="masthead">
      <h1>"Boules " <small>"in the Vineyard"</small></h1>
    </header>
    <div class="stage"><YardView/></div>
    <Controls/>
  </main>
}
