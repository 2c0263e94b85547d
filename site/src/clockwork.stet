// The clockwork crank, which turns the tube by itself. Each tab has its own switch.
import ./game
import ./tube

pub var is_wound = false

// The player's switch does nothing until there's a crank.
pub fn wind(is_on: Bool) { @is_wound = is_on and game.booth.has_clockwork }

// The game itself starts a crank that has just been bought, and stops one whose booth has gone.
pub fn start() { @is_wound = true }
pub fn stop() { @is_wound = false }

// It rests between turns, for long enough to read the ticket or to get a nudge in.
task keep_turning {
  run while @is_wound and game.booth.has_clockwork and not tube.is_turning

  await sleep(1500ms)
  tube.play(:turn)
}

live filled_count = game.booth.orders.filled.size

// Filling a commission stops the clockwork in every tab, or its next turn would take the slip away.
task stop_for_slip {
  restart on @filled_count

  @is_wound = false
}
