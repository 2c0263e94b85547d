// A look behind the mirrors, which shows why the view is what it is.
import browser
import ../game
import ../paint/chamber { paint_chamber }
import ./picture { sharpen }

// `marked` is the id of a shard to point out.
pub view Chamber(marked: Int?) {
  var canvas: HTMLCanvasElement? = none
  live resting = game.booth.scene()
  live sight = @resting.sight()
  live seen = @resting.pieces.count(piece => @sight.shows(piece.id))

  task repaint {
    restart on game.scene, marked, @canvas

    if @canvas is some(canvas) { paint_chamber(canvas, game.scene, marked) }
  }

  <section class="panel chamber">
    <h2>"The chamber"</h2>
    <canvas
      role="img"
      aria-label="The chamber, with the wedge lit"
      on.mount={
        sharpen(element, 280)
        @canvas = element
      }
    ></canvas>
    <div class="figures">
      <p><b>"{@seen} of {@resting.pieces.size}"</b> " in the wedge"</p>
      <p><b>"{@sight.mud_percent()}%"</b> " mud"</p>
    </div>
    <small>"Only glass in the lit wedge earns."</small>
  </section>
}
