// The tube as it moves, from the start of a turn or a nudge until the viewer pays.
import ./chimes
import ./fanfare
import ./game
import ./rules/tumble { Motion, Tumble }

// A tumble changes nothing in the booth until it comes to rest. So a reload in mid-turn can't lose
// a payment or make one twice.
var tumble: Tumble? = none
var progress = 0.0

// While the tube is being dragged, the tumble goes no further than the hand has taken it.
var hand: F64? = none

// For someone who has asked for less motion, the view stands still and then changes.
var is_calm = false

pub live is_turning = @tumble is not none

// The chamber as it looks at this moment.
pub live scene = if not @is_calm and @tumble is some(tumble) {
  game.booth.scene_during(tumble, @progress)
} else {
  game.booth.scene()
}

// How far round the tube has gone in this tumble, in radians.
pub live sweep = if @is_calm { 0.0 } else { @tumble?.sweep_at(@progress) else 0.0 }

table milliseconds_for(motion: Motion) -> F64 {
  :turn  => 1500.0
  :nudge => 700.0
}

pub action play(motion: Motion) {
  skip if running

  began_in = game.booth_number
  started = Tumble { motion, seed: Random.below(1_000_000_000) }
  @tumble = started
  @progress = 0.0
  @is_calm = Window.matches_media("(prefers-reduced-motion: reduce)")
  chimes.rattle(milliseconds_for(motion) / 1000.0)
  var last_frame = await Window.next_frame()
  while @progress < 1.0 {
    now = await Window.next_frame()

    // A hidden tab gets no frames, so a long gap counts as a short one.
    step = min(now - last_frame, 250.0) / milliseconds_for(motion)
    @progress = min(@progress + step, @hand else 1.0)
    last_frame = now
  }

  @tumble = none
  @hand = none
  if game.is_still_open(began_in) { collect(started) }
}

fn collect(finished: Tumble) {
  standing_before = game.standing
  peep = game.change(it => it.show(finished))
  fanfare.greet(peep, standing_before)
}

// Winds the tube on by part of a turn. A hand that keeps going starts one turn after another.
pub fn drag(part: F64) {
  play(:turn)
  @hand = min((@hand else @progress) + part, 1.0)
}

// A turn that's let go of runs on to its end.
pub fn let_go() { @hand = none }

// Drops a turn that's under way, so that nobody pays for it.
pub fn stop() {
  play.stop()
  (@tumble, @hand) = (none, none)
}
