// The whole of a game: what the player owns, and every way in which that can change.
import json { Json }
import ./album { Album, Peep }
import ./credit { Record, credit_shards }
import ./glass { Color, Cut, Glass, Piece }
import ./optics { Lamp, Mirrors }
import ./pattern { Memory, pattern_of }
import ./point { Point }
import ./receipt { charge, door_price }
import ./sight { Scene, Sight }
import ./tumble { Tumble }
import ./viewer { Viewer }

pub const most_shards = 24

pub data Shard { piece: Piece, is_in_chamber: Bool = true, record: Record = Record {} }
pub Shard is Json

pub type Booth {
  pub readonly purse: Size = 0,
  pub readonly shards: List<Shard>,
  pub readonly mirrors: Mirrors = :six,
  pub readonly owned_mirrors: List<Mirrors> = [:six],
  pub readonly lamp: Lamp = :candle,
  pub readonly has_clockwork: Bool = false,
  pub readonly next_viewer: Viewer = :farmer,
  pub readonly memory: Memory = Memory(),
  pub readonly album: Album = Album(),
  pub readonly last_peep: Peep? = none,
  pub readonly peep_count: Size = 0,
  pub readonly takings: Size = 0,
  next_id: Int,
}
  claim @shards.size <= most_shards
  claim @owned_mirrors.has(@mirrors)

  // There's always some glass to show.
  claim any shard in @shards { shard.is_in_chamber }

pub Booth is Json

// Three bits of bottle glass, laid out so that the first view is a good one.
pub fn Booth.new() -> Booth {
  shards: List<Shard> = [
    bottle_glass(1, :green, :slab, Point { x: 250.0, y: 700.0 }, 0.5),
    bottle_glass(2, :amber, :petal, Point { x: -110.0, y: 300.0 }, 1.9),
    bottle_glass(3, :aqua, :sliver, Point { x: -90.0, y: 640.0 }, 2.6),
  ]

  Booth { shards, next_id: 4 }
}

fn bottle_glass(id: Int, color: Color, cut: Cut, at: Point, angle: F64) -> Shard {
  Shard { piece: Piece { id, glass: Glass { color, cut }, at, angle } }
}

pub fn Booth.scene(self) -> Scene {
  Scene { pieces: in_chamber(@shards), mirrors: @mirrors, lamp: @lamp }
}

fn in_chamber(shards: [Shard]) -> List<Piece> {
  shards.filter(shard => shard.is_in_chamber).map(shard => shard.piece)
}

// Tumbles the chamber, and has the next viewer look and pay.
pub fn Booth.show(edit self, tumble: Tumble) -> Peep {
  // The purse gets the sum of the reasons that are listed, and nothing else.
  claim @purse == old @purse + result.receipt.lines.sum(line => line.cents)
  claim @takings == old @takings + result.paid() and result.paid() >= 0
  claim identical(@last_peep, some(result))

  // The view that's paid for is the one that's in the chamber.
  claim identical(result.scene, @scene())

  // The crowd's memory decides whether it's a repeat, and then takes it in.
  claim result.pattern == pattern_of(result.scene.sight())
  claim result.receipt == charge(
    result.scene.sight(),
    (old @next_viewer).favorite,
    (old @memory).times_seen(result.pattern),
  )
  claim @memory.patterns.last() == result.pattern

  @shards = @shards.map(shard => Shard { ..shard, piece: tumble.land(shard.piece) })
  scene = @scene()
  sight = scene.sight()
  pattern = pattern_of(sight)
  receipt = charge(sight, @next_viewer.favorite, @memory.times_seen(pattern))
  peep = Peep { number: @peep_count + 1, viewer: @next_viewer, scene, pattern, receipt }

  record_credits(edit @shards, sight, max(peep.paid() - door_price, 0))
  @purse += peep.paid()
  @takings += peep.paid()
  @peep_count += 1
  @memory.remember(pattern)
  @album.offer(peep)
  @last_peep = peep
  @next_viewer = @next_viewer.followed_by(tumble.seed)
  peep
}

// A shard in the drawer isn't on trial, so its record stays as it is.
fn record_credits(edit shards: List<Shard>, sight: Sight, takings: Size) {
  claim differ_only_in_records(shards, old shards)
  claim identical(in_chamber(shards), in_chamber(old shards))

  credits = credit_shards(sight, shards.map(shard => shard.piece.id), takings)
  for i, edit shard in shards {
    if shard.is_in_chamber { shard.record.add(credits[i]) }
  }

  proof records_do_not_show(shards, old shards)
}

spec fn differ_only_in_records(one: [Shard], other: [Shard]) -> Bool {
  one.size == other.size and every i in 0..one.size {
    identical(one[i], Shard { ..other[i], record: one[i].record })
  }
}

proof fn records_do_not_show(one: [Shard], other: [Shard]) {
  require differ_only_in_records(one, other)
  claim identical(in_chamber(one), in_chamber(other))

  if one.size > 0 {
    records_do_not_show(one[..one.size - 1], other[..one.size - 1])
  }
}
