// A look behind the mirrors, which shows why the view is what it is. Shards are pinned here.
import browser
import ../game
import ../paint/chamber { from_picture, paint_chamber, to_picture }
import ../rules/point { Point }
import ../trade
import ../tube
import ../wording { full_name }
import ./picture { sharpen }

// `marked` is the id of a shard to point out, and `on.point` gives the one that has the focus.
pub view Chamber(marked: Int?, on.point: Int?) {
  var canvas: HTMLCanvasElement? = none
  live resting = game.booth.scene()
  live sight = @resting.sight()
  live seen = @resting.pieces.count(piece => @sight.shows(piece.id))
  live pinned = game.booth.pinned_ids()

  task repaint {
    restart on tube.scene, @pinned, marked, @canvas

    if @canvas is some(canvas) { paint_chamber(canvas, tube.scene, @pinned, marked) }
  }

  <section class="panel chamber">
    <h2>
      "The chamber "
      <small>"{game.booth.spare_pins()} of {game.booth.pins.with_noun("pin")} spare"</small>
    </h2>
    <div class="cell">
      <div
        role="presentation"
        on.click={
          tapped = from_picture(Point { x: event.x / event.width, y: event.y / event.height })
          if tube.scene.shard_at(tapped) is some(id) { trade.toggle_pin(id) }
        }
      >
        <canvas
          role="img"
          aria-label="The chamber, with the wedge lit"
          on.mount={
            sharpen(element, 280)
            @canvas = element
          }
        ></canvas>
      </div>
      // These are for the keyboard and screen readers. A tap goes through them to the picture.
      for piece in @resting.pieces key piece.id {
        place = to_picture(piece.at)
        <button
          class="plain"
          style.left="{place.x * 100.0}%"
          style.top="{place.y * 100.0}%"
          aria-label="Pin {full_name(piece.id, piece.glass)}"
          aria-pressed={@pinned.has(piece.id)}
          on.click={trade.toggle_pin(piece.id)}
          on.focus={on.point(piece.id)}
          on.blur={on.point(none)}
        ></button>
      }
    </div>
    <div class="figures">
      <p><b>"{@seen} of {@resting.pieces.size}"</b> " in the wedge"</p>
      <p><b>"{@sight.mud_percent()}%"</b> " mud"</p>
    </div>
    <small>"Tap a shard to pin or free it. Only glass in the lit wedge earns."</small>
  </section>
}
