// The booth's standing, and the fuss that's made when it rises.
import icons { Icon }
import widgets/dialog
import ../game
import ../money { money }
import ../rules/album { Peep }
import ./picture { Picture }

pub view Renown() {
  best = game.booth.album.best_pay()

  <div class="renown">
    <Icon name={icons.award}/>
    <b>{game.standing.label}</b>
    if game.standing.next() is some(next) {
      <small>"Next: {next.label}, for a {money(next.least_pay)} peep"</small>
      <progress aria-label="Best peep so far" max={next.least_pay} value={best}></progress>
    } else {
      <small>"Your best peep took {money(best)}"</small>
    }
  </div>
}

// A player may be clicking or pressing Turn as this opens, and that mustn't dismiss it unseen.
pub view PrizeGiving(winner: Peep, on.close) {
  <dialog.AlertDialog class="prize" aria-label="Best in Fair" on.close={on.close()}>
    <div class="stack">
      <h2 tabindex="-1" autofocus>"Best in Fair"</h2>
      <Picture scene={winner.scene} size={380} label="The winning view"/>
      <p>
        "{winner.viewer.label} paid " <b>{money(winner.paid())}</b> " for this, on peep no. "
        "{winner.number.with_commas()}, and the judges have pinned the blue ribbon to your awning."
      </p>
      <button class="primary" on.click={on.close()}>"Keep the booth open"</button>
    </div>
  </dialog.AlertDialog>
}
