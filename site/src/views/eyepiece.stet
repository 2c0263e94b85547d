// The middle of the page: the view, and the buttons that change it.
import icons { Icon }
import ../game
import ./picture { Picture }

pub view Eyepiece() {
  <section class="stage" aria-label="The kaleidoscope">
    <div class="barrel">
      <div class="lens">
        <Picture scene={game.scene} size={640} label="The view through the eyepiece"/>
      </div>
    </div>
    <div class="controls" class.busy={game.is_turning}>
      <button class="turn" on.click={game.play(:turn)}><Icon name={icons.rotate_cw}/>"Turn"</button>
      <button on.click={game.play(:nudge)}>"Nudge"</button>
    </div>
  </section>
}
