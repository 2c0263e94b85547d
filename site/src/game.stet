// The game that's being played: the saved booth, and the tumble that's under way.
import storage
import widgets/toasts
import ./chimes
import ./rules/album { Peep }
import ./rules/booth { Booth, Ware }
import ./rules/optics { Mirrors }
import ./rules/tumble { Motion, Tumble }

// A new booth that comes from outside means that the old one has gone, as when storage is cleared.
live saved =
  storage.slot("booth", Booth(), on.outside_change: if @booth == Booth() { stand_still() })

// How often the player has started over. Other tabs can't tell that from the booth, which may have
// been new already, or been played again before they look.
live restarts = storage.slot("restarts", 0, on.outside_change: stand_still())
pub live restart_count = @restarts.value

pub live booth: Booth = @saved.value
pub live is_save_unreadable = @saved.is_unreadable
pub live standing = @booth.standing()

// A tumble changes nothing in the booth until it comes to rest. So a reload in mid-turn can't lose
// a payment or make one twice.
var tumble: Tumble? = none
var progress = 0.0

// While the tube is being dragged, the tumble goes no further than the hand has taken it.
var hand: F64? = none

// For someone who has asked for less motion, the view stands still and then changes.
var is_calm = false

// The latest peep since the page was opened, which is the only one to make a fuss about.
pub var latest_here: Peep? = none

// The peep that has just made the booth Best in Fair.
pub var prizewinner: Peep? = none

pub var is_wound = false

pub live is_turning = @tumble is not none

// The chamber as it looks at this moment.
pub live scene = if not @is_calm and @tumble is some(tumble) {
  @booth.scene_during(tumble, @progress)
} else {
  @booth.scene()
}

// How far round the tube has gone in this tumble, in radians.
pub live sweep = if @is_calm { 0.0 } else { @tumble?.sweep_at(@progress) else 0.0 }

table milliseconds_for(motion: Motion) -> F64 {
  :turn  => 1500.0
  :nudge => 700.0
}

pub action play(motion: Motion) {
  skip if running

  restarts_before = @restart_count
  started = Tumble { motion, seed: Random.below(1_000_000_000) }
  @tumble = started
  @progress = 0.0
  @is_calm = Window.matches_media("(prefers-reduced-motion: reduce)")
  chimes.rattle(milliseconds_for(motion) / 1000.0)
  var last_frame = await Window.next_frame()
  while @progress < 1.0 {
    now = await Window.next_frame()

    // A hidden tab gets no frames, so a long gap counts as a short one.
    step = min(now - last_frame, 250.0) / milliseconds_for(motion)
    @progress = min(@progress + step, @hand else 1.0)
    last_frame = now
  }

  @tumble = none
  @hand = none

  // This tab may not have heard yet that another has started over.
  @restarts.read_again()
  @saved.read_again()
  if @restart_count == restarts_before { collect(started) }
}

// Winds the tube on by part of a turn. A hand that keeps going starts one turn after another.
pub fn drag(part: F64) {
  play(:turn)
  @hand = min((@hand else @progress) + part, 1.0)
}

// A turn that's let go of runs on to its end.
pub fn let_go() { @hand = none }

fn collect(finished: Tumble) {
  before = @standing
  peep = @saved.change(it => it.show(finished))
  @latest_here = peep
  chimes.play_tune(peep.receipt)
  if @standing == before { return }
  if @standing == :best_in_fair {
    @prizewinner = peep
  } else {
    toasts.show("Word gets round. Your standing rises to {@standing.label}.", kind: :success)
  }
}

// The clockwork rests between turns, for long enough to read the ticket or to get a nudge in.
task clockwork {
  run while @is_wound and @booth.has_clockwork and not @is_turning

  await sleep(1500ms)
  play(:turn)
}

live filled_count = @booth.orders.filled.size

// Filling a commission stops the clockwork in every tab, or its next turn would take the slip away.
task stop_for_slip {
  restart on @filled_count

  @is_wound = false
}

pub fn wind(is_on: Bool) { @is_wound = is_on and @booth.has_clockwork }

pub fn start_over() {
  stand_still()

  // A new booth stands in for an unreadable save, so saving one would count as no change. Any real
  // change replaces that save, and keeps its text.
  if @is_save_unreadable { @saved.change(it => it.pin(1)) }
  @saved.set(Booth())
  @restarts.change(it => it += 1)
}

// A turn that's under way is dropped, so that it doesn't pay into a new booth.
fn stand_still() {
  play.stop()
  (@tumble, @hand, @latest_here, @prizewinner, @is_wound) = (none, none, none, none, false)
}

pub fn accept_prize() { @prizewinner = none }

pub fn buy(ware: Ware) {
  is_bought = @saved.change(it => it.buy(ware))
  if not is_bought { return }
  chimes.ring_till()
  if ware == :clockwork { @is_wound = true }
}

// Pins a loose shard or frees a pinned one, or else says why not.
pub fn toggle_pin(id: Int) {
  if @is_turning {
    toasts.show("Wait for the tube to stop before you pin or free a shard.")
  } else if @booth.pinned_ids().has(id) {
    @saved.change(it => it.free(id))
  } else if @booth.spare_pins() > 0 {
    @saved.change(it => it.pin(id))
  } else {
    toasts.show("You have no pin to spare. Free a pinned shard first.")
  }
}

pub fn fit_mirrors(mirrors: Mirrors) { @saved.change(it => it.fit_mirrors(mirrors)) }
pub fn set_aside(id: Int) { @saved.change(it => it.set_aside(id)) }
pub fn put_back(id: Int) { @saved.change(it => it.put_back(id)) }
pub fn sell(id: Int) { @saved.change(it => it.sell(id)) }
