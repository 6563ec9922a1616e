// The end of a match, with its picture of the yard.
import browser
import icons { Icon }
import extra/zoomable { Zoomable }
import ../commentary
import ../draw/earth { Earth }
import ../draw/pen { pen_of }
import ../draw/print { Caption }
import ../play

action save_picture() {
  skip if running

  canvas = document.element("canvas#print")
  png = await canvas.blob("image/png") else panic("the picture couldn't be encoded")
  Files.download(File([png], "boules-in-the-vineyard.png", type: "image/png"))
}

pub view Finale(on.again) {
  var bearing = -25
  live summary = commentary.summary(play.current, play.opponent.label)

  // However fast the slider moves, this paints no more than once a frame.
  fn follow_sun(canvas: HTMLCanvasElement) {
    earth = Earth()
    caption = Caption { title: "Boules in the Vineyard", detail: @summary }
    loop {
      painted = @bearing
      print.paint(pen_of(canvas), earth, play.current, painted, caption)
      await until @bearing != painted
      _ = await Window.next_frame()
    }
  }

  <div class="finale dark">
    <hgroup>
      <h1 tabindex="-1" autofocus>{commentary.headline(play.current, play.opponent.label)}</h1>
      <p>"The sun is going down, and the yard remembers every throw."</p>
    </hgroup>
    <div class="frame">
      <Zoomable label="The yard at sunset" most={4.0}>
        <canvas
          id="print"
          width={print.width}
          height={print.height}
          role="img"
          aria-label={@summary}
          on.mount={await follow_sun(element)}
        ></canvas>
      </Zoomable>
    </div>
    <footer>
      <label>
        "Move the sun" <input type="range" min="-180" max="180" step="5" value={edit @bearing}/>
      </label>
      <button on.click={save_picture()}><Icon name={icons.download}/>"Save the picture"</button>
      <button class="primary" on.click={on.again()}>"Play again"</button>
    </footer>
  </div>
}
