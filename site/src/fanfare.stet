// The fuss that's made of a peep, in the tab that showed it: the coin, the tune and the prize.
import widgets/toasts
import ./chimes
import ./game
import ./rules/album { Peep }
import ./rules/standing { Standing }

// The latest peep since the page was opened.
pub var latest_here: Peep? = none

// The peep that has just made the booth Best in Fair.
pub var prizewinner: Peep? = none

pub fn greet(peep: Peep, standing_before: Standing) {
  @latest_here = peep
  chimes.play_tune(peep.receipt)
  if game.standing == standing_before { return }
  if game.standing == :best_in_fair {
    @prizewinner = peep
  } else {
    toasts.show("Word gets round. Your standing rises to {game.standing.label}.", kind: :success)
  }
}

pub fn accept_prize() { @prizewinner = none }

// A notice that's already up runs out its time, since the toasts have no call to dismiss one.
pub fn clear() { (@latest_here, @prizewinner) = (none, none) }
