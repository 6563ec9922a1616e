// The end of a match, with its picture of the yard.
import browser
import icons { Icon }
import extra/zoomable { Zoomable }
import ../commentary
import ../draw/earth { Earth }
import ../draw/pen { pen_of, sheet }
import ../draw/print { Caption, Layout }
import ../play
import ./graphics

live caption = Caption {
  title: "Boules in the Vineyard",
  detail: commentary.summary(play.current, play.opponent.label),
}

// What's saved is the same on every screen, so it's painted apart from the one that's shown.
action save_picture(bearing: Int) {
  skip if running

  pen = sheet(F64(Layout.sideways.width), F64(Layout.sideways.height))
  print.paint(pen, :sideways, Earth(), play.current, bearing, @caption)
  png = await pen.canvas.blob("image/png") else panic("the picture couldn't be encoded")
  Files.download(File([png], "boules-in-the-vineyard.png", type: "image/png"))
}

// finale.css asks the same question, to size the frame.
fn layout_for_window() -> Layout {
  if Window.matches_media("(orientation: portrait)") { :upright } else { :sideways }
}

pub view Finale(on.again) {
  var bearing = -25
  var layout = layout_for_window()

  task follow_window {
    loop {
      await Window.wait_for(["resize"])
      @layout = layout_for_window()
    }
  }

  // However fast the slider moves, this paints no more than once a frame.
  fn follow_sun(canvas: HTMLCanvasElement) {
    graphics.watch(canvas)
    earth = Earth()
    loop {
      painted = (@bearing, graphics.restarts)
      print.paint(pen_of(canvas), @layout, earth, play.current, @bearing, @caption)
      await until (@bearing, graphics.restarts) != painted
      _ = await Window.next_frame()
    }
  }

  <div class="finale dark">
    <hgroup>
      <h1 tabindex="-1" autofocus>{commentary.headline(play.current, play.opponent.label)}</h1>
      <p>"The sun is going down, and the yard remembers every throw."</p>
    </hgroup>
    <div class="frame">
      <Zoomable key={@layout} label="The yard at sunset" most={4.0}>
        <canvas
          id="print"
          width={@layout.width}
          height={@layout.height}
          role="img"
          aria-label={@caption.detail}
          on.mount={await follow_sun(element)}
        ></canvas>
      </Zoomable>
    </div>
    <footer>
      <label>
        "Move the sun" <input type="range" min="-180" max="180" step="5" value={edit @bearing}/>
      </label>
      <button on.click={save_picture(@bearing)}>
        <Icon name={icons.download}/>"Save the picture"
      </button>
      <button class="primary" on.click={on.again()}>"Play again"</button>
    </footer>
  </div>
}
