// The booth's standing, and the fuss that's made when it rises.
import icons { Icon }
import widgets/dialog
import ../game
import ../money { money }
import ../rules/album { Peep }
import ./picture { Picture }

pub view Renown() {
  best = game.booth.album.best_pay()

  <div class="renown">
    <Icon name={icons.award}/>
    <b>{game.standing.label}</b>
    if game.standing.next() is some(next) {
      <small>"Next: {next.label}, for a {money(next.least_pay)} peep"</small>
      <progress aria-label="Best peep so far" max={next.least_pay} value={best}></progress>
    } else {
      <small>"Your best peep took {money(best)}"</small>
    }
    if game.booth.orders.is_complete() { <Rosette/> }
  </div>
}

view Rosette() {
  label = "A rosette, for filling all ten commissions"

  <svg class="rosette" viewBox="-12 -10 24 26" role="img" aria-label={label}>
    <title>{label}</title>
    <path d="M -4 0 L -8 14 L -4 12.5 L -2 16 L 0 8 L 2 16 L 4 12.5 L 8 14 L 4 0" fill="#f7ecd4"/>
    for degrees in 0..360 by 36 {
      <circle cx="6.5" r="2.8" fill="#d9303e" transform="rotate({degrees})"/>
    }
    <circle r="4.8" fill="#eec06a" stroke="#f7ecd4"/>
  </svg>
}

// A player may be clicking or pressing Turn as this opens, and that mustn't dismiss it unseen.
pub view PrizeGiving(winner: Peep, on.close) {
  var is_seen = false

  task give_time_to_see {
    await sleep(1s)
    @is_seen = true
  }

  <dialog.AlertDialog class="prize" aria-label="Best in Fair" on.close={on.close()}>
    <div class="stack">
      <h2 tabindex="-1" autofocus>"Best in Fair"</h2>
      <Picture scene={winner.scene} size={380} label="The winning view"/>
      <p>
        "{winner.viewer.label} paid " <b>{money(winner.paid())}</b> " for this, on peep no. "
        "{winner.number.with_commas()}, and the judges have pinned the blue ribbon to your awning."
      </p>
      // An early press doesn't take the focus either. A key's click has no count.
      <button
        class="primary"
        on.mousedown={if not @is_seen { event.prevent_default() }}
        on.click={if @is_seen or event.click_count == 0 { on.close() }}
      >
        "Keep the booth open"
      </button>
    </div>
  </dialog.AlertDialog>
}
