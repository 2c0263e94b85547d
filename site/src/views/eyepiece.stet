// The middle of the page: the view, and the buttons that change it.
import icons { Icon }
import extra/gestures
import ../clockwork
import ../fanfare
import ../game
import ../money { money }
import ../tube
import ./lately { SeenLately }
import ./picture { Picture }
import ./swatches { Swatch }

pub view Eyepiece() {
  live viewer = game.booth.next_viewer

  <section class="stage" aria-label="The kaleidoscope">
    <Barrel/>
    <div class="controls" class.busy={tube.is_turning}>
      <button class="turn" on.click={tube.play(:turn)}><Icon name={icons.rotate_cw}/>"Turn"</button>
      <button data-tip="Shift the shards a little" data-tip-keys="N" on.click={tube.play(:nudge)}>
        "Nudge"
      </button>
      if game.booth.has_clockwork {
        <label class="clockwork">
          <input
            type="checkbox"
            role="switch"
            checked={clockwork.is_wound}
            on.change={clockwork.wind(checked)}
          />
          "Clockwork"
        </label>
      }
    </div>
    <p class="queue">
      "Next in line: " <b>{@viewer.label}</b> ", fond of "
      <Swatch color={@viewer.favorite}/> " {@viewer.favorite.name}"
    </p>
    <SeenLately memory={game.booth.memory}/>
    <p class="sr-only" role="status">
      if fanfare.latest_here is some(peep) { "{peep.viewer.label} paid {money(peep.paid())}." }
    </p>
  </section>
}

// A click turns the tube, and so does dragging it, by one turn for each of its widths.
view Barrel() {
  var pointers = gestures.Pointers.new()
  var is_gripped = false

  <div
    class="barrel"
    on.pointerdown={
      if event.button != 0 { return }
      @pointers.press(event)
      @is_gripped = not (event.touch or event.pen)
    }
    on.pointermove={
      motion = @pointers.move(event) else return
      if is_sideways(motion) { @is_gripped = true }
      if @is_gripped { tube.drag(motion.dx.hypot(motion.dy) / event.width) }
    }
    on.pointerup={
      tube.let_go()
      if @pointers.lift(event) { tube.play(:turn) }
    }
    on.pointercancel={
      tube.let_go()
      @pointers.cancel(event)
    }
  >
    <div class="knurl" style.rotate="{tube.sweep.to_degrees()}deg"></div>
    <div class="lens">
      <Picture scene={tube.scene} size={640} label="The view through the eyepiece"/>
    </div>
    // The payment comes off the barrel if the view is changed in the shop or the ledger.
    if fanfare.latest_here is some(peep) and peep.scene == game.booth.scene() {
      <p class="coin" key={peep.number} aria-hidden="true">
        <b>"+{money(peep.paid())}"</b>
        if game.booth.album.page_of(peep.number) == 1 { <small>"Best yet"</small> }
      </p>
    }
  </div>
}

// Any other touch is a scroll or a zoom, whose first moves the page still hears.
fn is_sideways(motion: gestures.Motion) -> Bool {
  motion.pointer_count == 1 and motion.dx.abs() > motion.dy.abs()
}
