import ./model
import ./pattern { Pattern }
import ./receipt { Reason }
import ./samples { book_with, forge }
import ./tumble { Motion }

// Only this file may set a booth's fields, so the other tests get their made-up booths from here.
pub fn booth_with(purse: Size) -> Booth { with_purse(Booth(), purse) }
pub fn with_purse(booth: Booth, purse: Size) -> Booth { Booth { ..booth, purse } }
pub fn with_jar(booth: Booth) -> Booth { Booth { ..booth, has_jar: true } }
pub fn with_clockwork(booth: Booth) -> Booth { Booth { ..booth, has_clockwork: true } }
pub fn with_viewer(booth: Booth, next_viewer: Viewer) -> Booth { Booth { ..booth, next_viewer } }

pub fn with_filled(booth: Booth, count: Size) -> Booth {
  Booth { ..booth, orders: book_with(count) }
}

// A booth whose shards lie exactly here, and which owns all the mirrors.
pub fn booth_of(pieces: [Piece], mirrors: Mirrors = :six, lamp: Lamp = :candle) -> Booth {
  shards = pieces.map(piece => Shard { piece })
  Booth { shards, mirrors, owned_mirrors: Mirrors.all, lamp, next_id: 100 }
}

// The same with three pins, which hold its shards there.
pub fn pinned_booth(pieces: [Piece], mirrors: Mirrors = :six, lamp: Lamp = :candle) -> Booth {
  require pieces.size <= 3

  var booth = Booth { ..booth_of(pieces, mirrors: mirrors, lamp: lamp), pins: 3 }
  for piece in pieces { booth.pin(piece.id) }
  booth
}

fn seeded_turn(seed: Int) -> Tumble { Tumble { motion: :turn, seed } }

fn reasons(peep: Peep) -> List<Reason> { peep.receipt.lines.map(line => line.reason) }

test "a new booth has three bits of bottle glass, all of which show, and no money" {
  booth = Booth()
  areas = booth.scene().sight().areas()
  expect booth.shards.size == 3 and booth.purse == 0
  expect areas.has(:clear(:green)) and areas.has(:clear(:amber)) and areas.has(:clear(:aqua))
}

test "the same view is fresh once, and then a repeat" {
  var booth = Booth()
  expect reasons(booth.show(seeded_turn(7))).last() == some(:fresh)
  expect reasons(booth.show(seeded_turn(7))).last() == some(:repeat(1))
  expect reasons(booth.show(seeded_turn(7))).last() == some(:repeat(2))
}

test "the purse, the shards' records and the album all agree with the receipts" (
  tumbles: List<Tumble>,
) {
  var booth = Booth(), peeps = List<Peep>()
  for tumble in tumbles { peeps.push(booth.show(tumble)) }
  fees = model.fees_for_each(peeps.map(peep => peep.pattern)).sum()
  expect booth.purse == peeps.sum(peep => peep.paid()) + fees and booth.peep_count == peeps.size
  expect booth.shards.sum(shard => shard.record.earned)
    == peeps.sum(peep => max(peep.paid() - 1, 0))
  expect booth.album.peeps == peeps.sorted_by(peep => -peep.paid())[..min(peeps.size, 9)]
  expect json.try_decode<Booth>(json.encode(booth)) == booth
}

test "what a shard has earned doesn't depend on where it comes in the list" {
  var booth = Booth(), backward = Booth { ..Booth(), shards: Booth().shards.reversed() }
  for seed in 0..100 {
    expect booth.show(seeded_turn(seed)).receipt == backward.show(seeded_turn(seed)).receipt
  }

  // Two shards can have the same right to an odd cent, and then one of them has to have it.
  for i, shard in backward.shards.reversed() {
    expect (shard.record.earned - booth.shards[i].record.earned).abs() <= 5
  }
}

const ruby_gem = Glass { color: :ruby, cut: :gem }

fn ids_in_chamber(booth: Booth) -> List<Int> { booth.scene().pieces.map(piece => piece.id) }

test "glass can be bought with the last cent, but not without it" {
  var poor = booth_with(3749), booth = booth_with(3750)
  expect not poor.buy(:glass(ruby_gem))
  expect booth.buy(:glass(ruby_gem)) and booth.purse == 0
  expect ids_in_chamber(booth) == [1, 2, 3, 4]
}

test "new glass shows at once, between any mirrors" (glass: Glass, mirrors: Mirrors, id: u8) {
  scene = Scene { pieces: [dropped_in_view(id, glass).piece], mirrors, lamp: :candle }
  expect scene.sight().areas().has(:clear(glass.color))
}

test "no fitting is sold twice, and nor is a dimmer lamp" {
  var booth = booth_with(10_000)
  expect booth.buy(:mirrors(:ten)) and booth.buy(:lamp(:gas)) and booth.buy(:clockwork)
  expect not booth.buy(:mirrors(:ten)) and not booth.buy(:clockwork)
  expect not booth.buy(:lamp(:gas)) and not booth.buy(:lamp(:oil))
  expect booth.purse == 10_000 - 350 - 700 - 200
}

test "only mirrors that have been bought can be fitted" {
  var booth = booth_with(350)
  booth.buy(:mirrors(:ten))
  booth.fit_mirrors(:eight)
  expect booth.mirrors == :ten
  booth.fit_mirrors(:six)
  expect booth.mirrors == :six
}

test "there's room for 24 shards" {
  var booth = booth_with(1_000_000)
  for _ in 0..21 { expect booth.buy(:glass(ruby_gem)) }
  expect not booth.buy(:glass(ruby_gem))
}

test "a shard in the drawer is left out of the view, and its record stands still" {
  var booth = Booth()
  booth.set_aside(2)
  expect booth.show(seeded_turn(1)).scene.pieces.map(piece => piece.id) == [1, 3]
  expect booth.shards.map(shard => shard.record.recent.size) == [1, 0, 1]
  booth.put_back(2)
  expect ids_in_chamber(booth) == [1, 2, 3]
}

test "the last shard stays in the chamber" {
  var booth = Booth()
  for id in 1..=3 { booth.set_aside(id) }
  expect ids_in_chamber(booth) == [3]
}

test "a shard is sold only from the drawer, only once, and its number isn't used again" {
  var booth = Booth()
  booth.sell(3)
  expect booth.purse == 0
  for id in [1, 3] { booth.set_aside(id) }
  for id in [1, 3, 3] { booth.sell(id) }
  expect booth.purse == 15 + 9
  booth.buy(:glass(Glass { color: :aqua, cut: :gem }))
  expect ids_in_chamber(booth) == [2, 4]
}

test "selling the second of two shards in the drawer leaves the first" {
  var booth = Booth()
  for id in [1, 3] { booth.set_aside(id) }
  booth.sell(3)
  expect booth.purse == 9 and booth.shards.map(shard => shard.piece.id) == [1, 2]
}

test "a shard that has been sold can't be put back or set aside" {
  var booth = Booth()
  booth.set_aside(2)
  booth.sell(2)
  before = copy booth
  booth.put_back(2)
  booth.set_aside(2)
  expect booth == before
}

test "a saved game is refused if a number could come to name two shards" {
  saved = json.encode(Booth())
  expect json.try_decode<Booth>(saved) == Booth()
  expect json.try_decode<Booth>(forge(saved, `"id":3`, `"id":2`)) is none
  expect json.try_decode<Booth>(forge(saved, `"next_id":4`, `"next_id":3`)) is none
}

test "a pinned shard stays still through a turn and a nudge, and the others move" {
  tumble = Tumble { motion: each(Motion.all), seed: 5 }
  var booth = Booth()
  booth.pin(2)
  for progress in [0.3, 0.6, 1.0] {
    expect ids_moved(Booth().scene(), booth.scene_during(tumble, progress)) == [1, 3]
  }

  expect ids_moved(Booth().scene(), booth.show(tumble).scene) == [1, 3]
  booth.free(2)
  expect ids_moved(Booth().scene(), booth.show(tumble).scene) == [1, 2, 3]
}

fn ids_moved(before: Scene, after: Scene) -> List<Int> {
  after.pieces.filter(piece => not before.pieces.has(piece)).map(piece => piece.id)
}

test "a shard is pinned only in the chamber, and only with a spare pin" {
  var booth = Booth()
  booth.set_aside(3)
  for id in [3, 99, 1, 2] { booth.pin(id) }
  expect booth.pinned_ids() == [1] and booth.spare_pins() == 0
}

test "setting a shard aside frees its pin, but the last shard stays and keeps it" {
  var booth = Booth()
  for id in 1..=3 {
    booth.pin(id)
    booth.set_aside(id)
  }

  for id in 1..=3 { booth.put_back(id) }
  expect booth.pinned_ids() == [3]
}

test "the second pin costs $2, and only then is the third sold, for $20" {
  var booth = booth_with(10_000)
  expect not booth.buy(:pin(:third))
  expect booth.buy(:pin(:second)) and booth.pins == 2 and booth.purse == 9800
  expect not booth.buy(:pin(:second))
  expect booth.buy(:pin(:third)) and booth.pins == 3 and booth.purse == 7800
  expect not booth.buy(:pin(:second)) and not booth.buy(:pin(:third))
}

test "the tip jar costs 25¢, and is sold once" {
  var poor = booth_with(24), booth = booth_with(50)
  expect not poor.buy(:jar) and not poor.has_jar
  expect booth.buy(:jar) and not booth.buy(:jar)
  expect booth.has_jar and booth.purse == 25
}

test "the change reaches the purse, and leaves the shards' records and the fees as they'd be" (
  tumbles: List<Tumble>,
) {
  var plain = Booth(), tipped = booth_with(25), change = 0
  expect tipped.buy(:jar)
  for tumble in tumbles {
    change += tipped.show(tumble).paid() - plain.show(tumble).paid()
  }

  expect tipped.purse == plain.purse + change and tipped.takings == plain.takings + change
  expect tipped.shards == plain.shards and tipped.orders.on_offer() == plain.orders.on_offer()
}

test "a new booth's jar pays for itself within twenty peeps" {
  var booth = booth_with(25), change = 0
  expect booth.buy(:jar)
  for seed in 0..20 { change += booth.show(seeded_turn(seed)).receipt.change() }
  expect change >= 25
}

test "a saved game is refused if it uses a pin that it doesn't own, or has one in the drawer" {
  all_pinned = forge(json.encode(Booth()), `"is_pinned":false`, `"is_pinned":true`)
  expect json.try_decode<Booth>(forge(all_pinned, `"pins":1`, `"pins":3`)) is not none
  expect json.try_decode<Booth>(forge(all_pinned, `"pins":1`, `"pins":2`)) is none

  var booth = Booth()
  booth.set_aside(1)
  forged = forge(json.encode(booth), `false,"is_pinned":false`, `false,"is_pinned":true`)
  expect json.try_decode<Booth>(forged) is none
}

type ShardNumber = Int where 1 <= it <= 8

// Seeds are few, so that views come round again.
type Step =
  | turn(seed: Bool)
  | tumble(Tumble)
  | buy(Ware)
  | fit(Mirrors)
  | set_aside(ShardNumber)
  | put_back(ShardNumber)
  | sell(ShardNumber)
  | pin(ShardNumber)
  | free(ShardNumber)
  | reload

type Steps = List<Step> where it.size <= 30

fn expect_tickets_to_match_model(steps: [Step]) {
  var booth = booth_with(1_000_000), peeps = List<Peep>(), patterns = List<Pattern>()
  for step in steps {
    (viewer, purse) = (booth.next_viewer, booth.purse)
    peep = take_step(edit booth, step) else continue
    covered = model.survey(peep.scene)
    pattern = model.pattern_for(peep.scene, covered)
    repeats = patterns[max(patterns.size - 12, 0)..].count(seen => seen == pattern)
    expect peep.pattern == pattern
    expect peep.receipt.lines
      == if booth.has_jar {
        model.jar_ticket_for(peep.scene, covered, viewer.favorite, repeats)
      } else {
        model.ticket_for(peep.scene, covered, viewer.favorite, repeats)
      }

    patterns.push(pattern)
    peeps.push(peep)
    expect model.fees_for_each(patterns).last() == booth.purse - purse - peep.paid()
  }

  expect booth.album.peeps == peeps.sorted_by(peep => -peep.paid())[..min(peeps.size, 9)]
}

// A step that shows a peep returns it.
fn take_step(edit booth: Booth, step: Step) -> Peep? {
  match step {
    :turn(seed) => return booth.show(seeded_turn(Int(seed)))
    :tumble(tumble) => return booth.show(tumble)
    :buy(ware) => booth.buy(ware)
    :fit(mirrors) => booth.fit_mirrors(mirrors)
    :set_aside(id) => booth.set_aside(id)
    :put_back(id) => booth.put_back(id)
    :sell(id) => booth.sell(id)
    :pin(id) => booth.pin(id)
    :free(id) => booth.free(id)
    :reload => {
      loaded = json.try_decode<Booth>(json.encode(booth)) else panic("the save can't be read")
      expect loaded == booth
      booth = loaded
    }
  }

  none
}

test "whatever a player does, each ticket is the one that a plain model gives" (steps: Steps) {
  set_time_limit(2m)
  expect_tickets_to_match_model(steps)
}

test "a long game with a full chamber has a plain model's tickets, between each pair of mirrors" {
  set_time_limit(2m)
  mirrors = each(Mirrors.all)
  var steps: List<Step> = [:buy(:mirrors(mirrors)), :buy(:lamp(Lamp.all[Int(mirrors) % 5]))]
  for i in 0..21 {
    steps.push(:buy(:glass(Glass { color: Color.all[i % 9], cut: Cut.all[i % 4] })))
    steps.extend([:tumble(seeded_turn(i)), :tumble(Tumble { motion: :nudge, seed: i }), :reload])
  }

  steps.extend([:buy(:jar), :turn(true), :reload, :turn(true), :turn(false)])
  expect_tickets_to_match_model(steps)
}
