// How the shards move when the tube is turned.
import math { tau }
import random { Rng }
import ./glass { Cut, Piece }
import ./point { Point }

// The chamber is a round cell that lies across the wedge, and is a good deal bigger than it.
pub const chamber_center = Point { x: 0.0, y: 520.0 }
pub const chamber_radius = 790.0

// A turn throws every shard to a new place, and a nudge only shifts them. `sweep` is how far round
// the tube goes, in radians.
pub table Motion | sweep: F64 {
  turn           | tau * 0.4
  nudge          | tau / 30.0
}

// The seed settles where everything lands, so the page can show a tumble before it's paid for.
pub data Tumble { motion: Motion, seed: Int }

// How far a shard's middle can be from the chamber's, without a corner going through the wall.
fn roaming_range(cut: Cut) -> F64 { min(chamber_radius - cut.reach, 540.0) }

// Each shard has its own stream of chance, so buying one in mid-turn doesn't move the others.
pub fn Tumble.land(self, piece: Piece) -> Piece {
  claim result.id == piece.id and result.glass == piece.glass

  var rng = random.stream(@seed, piece.id)
  (offset, angle) = match @motion {
    :turn => (anywhere_within(edit rng, roaming_range(piece.glass.cut)), rng.float() * tau)
    :nudge => (nudged(edit rng, piece), piece.angle + rng.float() * 0.6 - 0.1)
  }

  Piece { ..piece, at: chamber_center + offset, angle: angle.floor_mod(tau) }
}

fn anywhere_within(edit rng: Rng, radius: F64) -> Point {
  Point.polar(radius * rng.float().sqrt(), rng.float() * tau)
}

fn nudged(edit rng: Rng, piece: Piece) -> Point {
  carried = (piece.at - chamber_center).rotated(Motion.nudge.sweep)
  offset = carried + anywhere_within(edit rng, 60.0)
  Point.polar(min(offset.length(), roaming_range(piece.glass.cut)), offset.angle())
}

// Where a shard is when the tumble's progress is between 0 and 1. The tube carries it round, and it
// slides toward its new place as it goes.
pub fn Tumble.in_flight(self, piece: Piece, progress: F64) -> Piece {
  landed = @land(piece)
  carried = @sweep_at(progress)

  // The shards don't all let go at the same moment.
  delay = F64((piece.id * 5).floor_mod(7)) * 0.04
  slid = eased((progress - delay) / (1.0 - delay))
  from = piece.at - chamber_center
  to = (landed.at - chamber_center).rotated(-@motion.sweep)
  spin = (landed.angle - piece.angle - @motion.sweep + tau / 2.0).floor_mod(tau) - tau / 2.0
  Piece {
    ..piece,
    at: chamber_center + (from + (to - from) * slid).rotated(carried),
    angle: piece.angle + carried + spin * slid,
  }
}

pub fn Tumble.sweep_at(self, progress: F64) -> F64 { eased(progress) * @motion.sweep }

fn eased(progress: F64) -> F64 {
  part = progress.clamp(0.0, 1.0)
  part * part * (3.0 - 2.0 * part)
}
