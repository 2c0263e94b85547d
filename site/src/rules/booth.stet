// The whole of a game: what the player owns, and every way in which that can change.
import json { Json }
import ./album { Album, Peep, filed }
import ./commission { OrderBook, fees_for, is_filled_by }
import ./credit { Record, credit_shards }
import ./glass { Color, Cut, Glass, Piece }
import ./optics { Lamp, Mirrors }
import ./pattern { Memory, latest, pattern_of }
import ./point { Point }
import ./receipt { whole_ticket }
import ./sight { Scene, Sight }
import ./standing { Standing }
import ./tumble { Tumble }
import ./viewer { Viewer }

pub const most_shards = 24
pub const clockwork_price = 200
const jar_price = 25

// The pins that the shop sells. A booth comes with its first.
pub table Pin | number: Int | price: Int {
  second      | 2           | 200
  third       | 3           | 2000
}

pub data Shard {
  piece: Piece,
  is_in_chamber: Bool = true,
  is_pinned: Bool = false,
  record: Record = Record {},
}

pub Shard is Json

pub type Booth {
  pub readonly purse: Size = 0,
  pub readonly shards: List<Shard>,
  pub readonly mirrors: Mirrors = :six,
  pub readonly owned_mirrors: List<Mirrors> = [:six],
  pub readonly lamp: Lamp = :candle,
  pub readonly has_clockwork: Bool = false,
  pub readonly has_jar: Bool = false,
  pub readonly pins: Int = 1,
  pub readonly next_viewer: Viewer = :farmer,
  pub readonly memory: Memory = Memory(),
  pub readonly album: Album = Album(),
  pub readonly orders: OrderBook = OrderBook(),
  pub readonly last_peep: Peep? = none,
  pub readonly peep_count: Size = 0,

  // The total of every ticket so far, with its penny and its change. Fees aren't takings.
  pub readonly takings: Size = 0,
  next_id: Int,
}
  claim @shards.size <= most_shards
  claim @owned_mirrors.has(@mirrors)

  // There's always some glass to show.
  claim any shard in @shards { shard.is_in_chamber }

  // A number names one shard, and a new shard's number is one that no other has.
  // allow(slow-guard): A booth has only 24 shards.
  claim every later in 0..@shards.size {
    @shards[later].piece.id < @next_id
      and every earlier in 0..later { @shards[earlier].piece.id != @shards[later].piece.id }
  }

  // A pinned shard is in the chamber, and takes a pin that the booth owns.
  claim 1 <= @pins <= 3
  claim @shards.count(shard => shard.is_pinned) <= @pins
  claim every shard in @shards { shard.is_in_chamber or not shard.is_pinned }

  // It stays pinned, just where it lies, until it's freed or set aside.
  claim every method except [free, set_aside] {
    every held in old @shards {
      if held.is_pinned {
        any shard in @shards { shard.is_pinned and identical(shard.piece, held.piece) }
      }
    }
  }

  // Only a peep changes what the crowd remembers, the album, the queue or the books.
  claim every method except [show] {
    identical(@memory, old @memory)
      and identical(@album, old @album)
      and identical(@orders, old @orders)
      and identical(@last_peep, old @last_peep)
      and @next_viewer == old @next_viewer
      and @peep_count == old @peep_count
      and @takings == old @takings
  }

  // Money and glass change hands only for a ticket, a fee, a purchase or a sale.
  claim every method except [show, buy, sell] {
    @purse == old @purse and glass_in(@shards) == glass_in(old @shards)
  }

  // No run of trades makes a player richer. Only takings and fees do.
  claim every method {
    @purse + resale_value(@shards) - @takings - fees_for(@orders.filled)
      <= old @purse + resale_value(old @shards) - old @takings - fees_for(old @orders.filled)
  }

  // The booth's standing never falls.
  claim every method { Int(@standing()) >= Int(old @standing()) }

  // A fitting that has been paid for is never taken away.
  claim every method {
    @lamp.strength >= old @lamp.strength
      and (@has_clockwork or not old @has_clockwork)
      and (@has_jar or not old @has_jar)
      and @pins >= old @pins
      and every mirrors in old @owned_mirrors { @owned_mirrors.has(mirrors) }
  }

pub Booth is Json

spec fn glass_in(shards: [Shard]) -> [Glass] { shards.map(shard => shard.piece.glass) }

spec fn resale_value(shards: [Shard]) -> Int {
  shards.sum(shard => shard.piece.glass.resale_price())
}

// Three bits of bottle glass, laid out so that the first view is a good one.
pub fn Booth.new() -> Booth {
  shards: List<Shard> = [
    bottle_glass(1, :green, :slab, Point { x: 250.0, y: 700.0 }, 0.5),
    bottle_glass(2, :amber, :petal, Point { x: -110.0, y: 300.0 }, 1.9),
    bottle_glass(3, :aqua, :sliver, Point { x: -90.0, y: 640.0 }, 2.6),
  ]

  Booth { shards, next_id: 4 }
}

// It looks just like a new booth, but is saved differently.
pub fn Booth.stopgap() -> Booth { Booth { ..Booth(), next_id: 5 } }

fn bottle_glass(id: Int, color: Color, cut: Cut, at: Point, angle: F64) -> Shard {
  Shard { piece: Piece { id, glass: Glass { color, cut }, at, angle } }
}

pub fn Booth.scene(self) -> Scene {
  // It has the fitted mirrors and lamp, and all the glass but what's in the drawer.
  claim result.mirrors == @mirrors and result.lamp == @lamp
  claim result.pieces.size == @shards.count(shard => shard.is_in_chamber)
  claim every shard in @shards {
    shard.is_in_chamber == any piece in result.pieces { identical(piece, shard.piece) }
  }

  Scene { pieces: in_chamber(@shards), mirrors: @mirrors, lamp: @lamp }
}

// The chamber as it looks when a tumble's progress is between 0 and 1.
pub fn Booth.scene_during(self, tumble: Tumble, progress: F64) -> Scene {
  claim every shard in @shards {
    if shard.is_pinned {
      any piece in result.pieces { identical(piece, shard.piece) }
    }
  }

  pieces = @shards.filter(shard => shard.is_in_chamber).map(shard => {
    if shard.is_pinned { shard.piece } else { tumble.in_flight(shard.piece, progress) }
  })

  Scene { pieces, mirrors: @mirrors, lamp: @lamp }
}

pub fn Booth.standing(self) -> Standing { Standing.for_pay(@album.best_pay()) }

fn in_chamber(shards: [Shard]) -> List<Piece> {
  shards.filter(shard => shard.is_in_chamber).map(shard => shard.piece)
}

// Tumbles the chamber, and has the next viewer look and pay.
pub fn Booth.show(edit self, tumble: Tumble) -> Peep {
  // The purse gets the sum of the reasons that are listed, the fee for each commission that has
  // just been filled, and nothing else.
  claim @purse - old @purse
    == result.receipt.lines.sum(line => line.cents)
      + fees_for(@orders.filled)
      - fees_for(old @orders.filled)
  claim @takings == old @takings + result.paid() and result.paid() >= 0
  claim identical(@last_peep, some(result))

  // The view that's paid for is the one that's in the chamber.
  claim identical(result.scene, @scene())

  // The crowd's memory decides whether it's a repeat, and then takes it in.
  claim result.pattern == pattern_of(result.scene.sight())
  claim result.receipt == whole_ticket(
    result.scene.sight(),
    (old @next_viewer).favorite,
    (old @memory.patterns).count(seen => seen == result.pattern),
    old @has_jar,
  )
  claim @memory.patterns == latest(old @memory.patterns + [result.pattern])

  // It fills the commissions on offer that it matches, unless the crowd has seen it lately.
  claim is_filled_by(@orders, old @orders, result)
  claim result.receipt.is_repeat() == (old @memory.patterns).has(result.pattern)

  // The peep goes in the album, unless every one that's there paid as much.
  claim (any kept in @album.peeps { identical(kept, result) })
    or every kept in @album.peeps { kept.paid() >= result.paid() }

  // The earlier peeps keep their order, and only the last of a full album can be pushed out.
  claim identical(@album.peeps, filed(old @album.peeps, result))

  // The viewer who was next in line pays, and the peep takes the next number.
  claim result.viewer == old @next_viewer and @next_viewer != result.viewer
  claim result.number == @peep_count == old @peep_count + 1

  // Every loose shard lands where the tumble puts it. None changes its place in the chamber or the
  // drawer, or gains or loses a pin.
  claim @shards.size == old @shards.size and every i, shard in old @shards {
    identical(
      @shards[i].piece,
      if shard.is_pinned { shard.piece } else { tumble.land(shard.piece) },
    )
      and @shards[i].is_pinned == shard.is_pinned
      and @shards[i].is_in_chamber == shard.is_in_chamber
  }

  // A shard earns nothing from a peep in which it isn't seen.
  claim every i, shard in old @shards {
    if not result.scene.sight().shows(shard.piece.id) {
      @shards[i].record.earned == shard.record.earned
    }
  }

  // The fittings stay as they are.
  claim @mirrors == old @mirrors and @owned_mirrors == old @owned_mirrors
  claim @lamp == old @lamp and @has_clockwork == old @has_clockwork and @pins == old @pins
  claim @has_jar == old @has_jar

  @shards = @shards.map(shard => {
    Shard { ..shard, piece: if shard.is_pinned { shard.piece } else { tumble.land(shard.piece) } }
  })

  scene = @scene()
  sight = scene.sight()
  pattern = pattern_of(sight)
  receipt = whole_ticket(sight, @next_viewer.favorite, @memory.times_seen(pattern), @has_jar)
  peep = Peep { number: @peep_count + 1, viewer: @next_viewer, scene, pattern, receipt }

  record_credits(edit @shards, sight, receipt.earned_by_glass())
  fees = @orders.fill(peep)
  @purse += peep.paid() + fees
  @takings += peep.paid()
  @peep_count += 1
  @memory.remember(pattern)
  @album.offer(peep)
  @last_peep = peep
  @next_viewer = @next_viewer.followed_by(tumble.seed)
  peep
}

// A shard in the drawer isn't on trial, so its record stays as it is.
fn record_credits(edit shards: List<Shard>, sight: Sight, earned_by_glass: Size) {
  claim differ_only_in_records(shards, old shards)
  claim identical(in_chamber(shards), in_chamber(old shards))
  claim every i, shard in old shards {
    if not sight.shows(shard.piece.id) { shards[i].record.earned == shard.record.earned }
  }

  credits = credit_shards(sight, shards.map(shard => shard.piece.id), earned_by_glass)
  for i, edit shard in shards {
    if shard.is_in_chamber { shard.record.add(credits[i]) }
  }

  proof records_do_not_show(shards, old shards)
}

spec fn differ_only_in_records(one: [Shard], other: [Shard]) -> Bool {
  one.size == other.size and every i in 0..one.size {
    identical(one[i], Shard { ..other[i], record: one[i].record })
  }
}

proof fn records_do_not_show(one: [Shard], other: [Shard]) {
  require differ_only_in_records(one, other)
  claim identical(in_chamber(one), in_chamber(other))

  if one.size > 0 {
    records_do_not_show(one[..one.size - 1], other[..one.size - 1])
  }
}

// What there is to spend money on.
pub type Ware = glass(Glass) | mirrors(Mirrors) | lamp(Lamp) | pin(Pin) | clockwork | jar

pub fn Ware.price(self) -> Int {
  match self {
    :glass(glass) => glass.price()
    :mirrors(mirrors) => mirrors.price
    :lamp(lamp) => lamp.price
    :pin(pin) => pin.price
    :clockwork => clockwork_price
    :jar => jar_price
  }
}

// Whether the booth has room for this glass, or hasn't got this fitting or a better one. Pins are
// sold in order.
pub fn Booth.has_use_for(self, ware: Ware) -> Bool {
  match ware {
    :glass(_) => @shards.size < most_shards
    :mirrors(mirrors) => not @owned_mirrors.has(mirrors)
    :lamp(lamp) => lamp.strength > @lamp.strength
    :pin(pin) => pin.number == @pins + 1
    :clockwork => not @has_clockwork
    :jar => not @has_jar
  }
}

pub fn Booth.can_buy(self, ware: Ware) -> Bool { @has_use_for(ware) and ware.price() <= @purse }

pub fn Booth.buy(edit self, ware: Ware) -> ignorable Bool {
  claim result == (old @has_use_for(ware) and ware.price() <= old @purse)
  claim if result { @purse == old @purse - ware.price() } else { identical(self, old self) }

  // Whoever has the money is served, unless they'd pay for no room or for nothing better.
  claim if ware.price() <= old @purse {
    result == match ware {
      :glass(_) => old @shards.size < most_shards
      :mirrors(mirrors) => not (old @owned_mirrors).has(mirrors)
      :lamp(lamp) => lamp.strength > old @lamp.strength
      :pin(pin) => pin.number == old @pins + 1
      :clockwork => not old @has_clockwork
      :jar => not old @has_jar
    }
  }

  // Whoever pays gets what they paid for, and the rest of the booth is as it was.
  claim if result {
    paid_up = Booth { ..old self, purse: @purse }
    match ware {
      :glass(glass) => is_one_more(@shards, old @shards, glass)
        and identical(self, Booth { ..paid_up, shards: @shards, next_id: @next_id })
      :mirrors(mirrors) => @owned_mirrors == old @owned_mirrors + [mirrors]
        and identical(self, Booth { ..paid_up, mirrors, owned_mirrors: @owned_mirrors })
      :lamp(lamp) => identical(self, Booth { ..paid_up, lamp })
      :pin(_) => @pins == old @pins + 1 and identical(self, Booth { ..paid_up, pins: @pins })
      :clockwork => identical(self, Booth { ..paid_up, has_clockwork: true })
      :jar => identical(self, Booth { ..paid_up, has_jar: true })
    }
  }

  if not @can_buy(ware) { return false }
  @purse -= ware.price()
  match ware {
    :glass(glass) => {
      @shards.push(dropped_in_view(@next_id, glass))
      @next_id += 1
    }
    :mirrors(mirrors) => {
      @owned_mirrors.push(mirrors)
      @mirrors = mirrors
    }
    :lamp(lamp) => @lamp = lamp
    :pin(pin) => @pins = pin.number
    :clockwork => @has_clockwork = true
    :jar => @has_jar = true
  }

  true
}

// Whether a shard of this glass has been added to the chamber, with a clean record.
spec fn is_one_more(after: [Shard], before: [Shard], glass: Glass) -> Bool {
  added = after.last() else return false
  identical(after, before + [added])
    and added.piece.glass == glass
    and added.is_in_chamber
    and added.record == Record {}
}

// A new shard lands in the middle of the wedge, so that its buyer sees it at once.
fn dropped_in_view(id: Int, glass: Glass) -> Shard {
  at = Point { x: 30.0, y: 300.0 + F64(id.floor_mod(4)) * 160.0 }
  Shard { piece: Piece { id, glass, at, angle: F64(id.floor_mod(6)) } }
}

// Mirrors that have been bought can be swapped for nothing.
pub fn Booth.fit_mirrors(edit self, mirrors: Mirrors) {
  claim @mirrors == if old @owned_mirrors.has(mirrors) { mirrors } else { old @mirrors }
  claim identical(self, Booth { ..old self, mirrors: @mirrors })

  if @owned_mirrors.has(mirrors) { @mirrors = mirrors }
}

pub fn Booth.spare_pins(self) -> Int { @pins - @shards.count(shard => shard.is_pinned) }

pub fn Booth.pinned_ids(self) -> List<Int> {
  @shards.filter(shard => shard.is_pinned).map(shard => shard.piece.id)
}

// Pins a shard that's in the chamber, if there's a pin to spare.
pub fn Booth.pin(edit self, id: Int) {
  spec has_spare = (old @shards).count(shard => shard.is_pinned) < old @pins
  claim @shards.size == old @shards.size and every i, shard in old @shards {
    is_chosen = has_spare and shard.piece.id == id and shard.is_in_chamber
    identical(@shards[i], if is_chosen { Shard { ..shard, is_pinned: true } } else { shard })
  }

  claim identical(self, Booth { ..old self, shards: @shards })

  at = @position_of(id) else return
  if @shards[at].is_in_chamber and @spare_pins() > 0 { @shards[at].is_pinned = true }
}

pub fn Booth.free(edit self, id: Int) {
  claim @shards.size == old @shards.size and every i, shard in old @shards {
    is_chosen = shard.piece.id == id
    identical(@shards[i], if is_chosen { Shard { ..shard, is_pinned: false } } else { shard })
  }

  claim identical(self, Booth { ..old self, shards: @shards })

  at = @position_of(id) else return
  @shards[at].is_pinned = false
}

pub fn Booth.can_set_aside(self, id: Int) -> Bool {
  @shards.any(shard => shard.is_in_chamber and shard.piece.id != id)
}

// Moves a shard from the chamber to the drawer, and frees its pin.
pub fn Booth.set_aside(edit self, id: Int) {
  spec leaves_glass = any other in old @shards { other.is_in_chamber and other.piece.id != id }
  claim identical(@shards, if leaves_glass { moved(old @shards, id, false) } else { old @shards })
  claim identical(self, Booth { ..old self, shards: @shards })

  at = @position_of(id) else return
  if not @can_set_aside(id) { return }
  @shards[at].is_pinned = false
  @shards[at].is_in_chamber = false
}

pub fn Booth.put_back(edit self, id: Int) {
  claim identical(@shards, moved(old @shards, id, true))
  claim identical(self, Booth { ..old self, shards: @shards })

  at = @position_of(id) else return
  @shards[at].is_in_chamber = true
}

// The same shards with the same records, but with one of them in the chamber or in the drawer,
// where it has no pin.
spec fn moved(shards: [Shard], id: Int, is_in_chamber: Bool) -> [Shard] {
  shards.map(shard => {
    is_pinned = shard.is_pinned and is_in_chamber
    if shard.piece.id == id { Shard { ..shard, is_in_chamber, is_pinned } } else { shard }
  })
}

// Only a shard that's in the drawer can be sold.
pub fn Booth.sell(edit self, id: Int) {
  claim @purse + resale_value(@shards) == old @purse + resale_value(old @shards)

  // The shard that was asked for goes, for half of its price, and the others stay as they were.
  claim every i, shard in old @shards {
    if shard.piece.id == id and not shard.is_in_chamber {
      identical(@shards, (old @shards)[..i] + (old @shards)[i + 1..])
        and @purse == old @purse + shard.piece.glass.price() / 2
    }
  }

  claim if not any shard in old @shards { shard.piece.id == id and not shard.is_in_chamber } {
    identical(self, old self)
  }

  claim identical(self, Booth { ..old self, purse: @purse, shards: @shards })

  at = @position_of(id) else return
  if @shards[at].is_in_chamber { return }
  sold = @shards.remove(at)
  @purse += sold.piece.glass.resale_price()
}

fn Booth.position_of(self, id: Int) -> Int? { @shards.find_where(shard => shard.piece.id == id) }
