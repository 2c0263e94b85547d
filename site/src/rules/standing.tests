// Most of these play the game, to check that its choices are real ones and that it can be won.
import ./booth { Booth, Ware }
import ./glass { Color, Glass, Piece }
import ./optics { Lamp, Mirrors }
import ./receipt { ticket_before_change }
import ./sight { Scene }
import ./tumble { Tumble }

expect Standing.for_pay(24) == :curiosity and Standing.for_pay(25) == :sideshow
expect Standing.for_pay(9999) == :best_in_fair and Standing.best_in_fair.next() is none

fn pay_for_thirty(colors: [Color], mirrors: Mirrors, lamp: Lamp) -> Int {
  var total = 0
  for seed in 0..30 {
    pieces = List.filled_by(colors.size, id => {
      Tumble { motion: :turn, seed }.land(Piece {
        id,
        glass: Glass { color: colors[id], cut: :slab },
      })
    })

    total += ticket_before_change(Scene { pieces, mirrors, lamp }.sight(), :green, 0).total
  }

  total
}

const finery: List<Color> = [:ruby, :opal, :violet]

test "a crowd of cheap glass costs fine glass over half its takings" {
  crowded = finery + List.filled_by(16, i => Color.all[i % 3])
  expect pay_for_thirty(crowded, :six, :gas) * 2 < pay_for_thirty(finery, :six, :gas)
}

test "each brighter lamp, and each narrower pair of mirrors, earns more" {
  colors = finery + [Color.cobalt, Color.rose, Color.green]
  by_lamp = Lamp.all.map(lamp => pay_for_thirty(colors, :six, lamp))
  by_mirrors = Mirrors.all.map(mirrors => pay_for_thirty(colors, mirrors, :gas))
  expect by_lamp == by_lamp.sorted() and by_mirrors == by_mirrors.sorted()
}

// Every fitting and a petal of each dearer color, with seconds of the finest, cheapest first.
fn shopping_list() -> List<Ware> {
  petals = (Color.all[3..] + finery).map(color => Ware.glass(Glass { color, cut: :petal }))
  mirrors = Mirrors.all[1..].map(mirrors => Ware.mirrors(mirrors))
  lamps = Lamp.all[1..].map(lamp => Ware.lamp(lamp))
  (petals + mirrors + lamps).sorted_by(ware => ware.price())
}

// Sets aside the shard with the worst record, if it's been costing money.
fn prune(edit booth: Booth) {
  in_chamber = booth.shards.filter(shard => shard.is_in_chamber)
  worst = in_chamber.min_by(shard => shard.record.gain_tenths()) else return
  if worst.record.gain_tenths() < 0 { booth.set_aside(worst.piece.id) }
}

test "a player who prunes by the record is Best in Fair after a few hundred peeps" {
  set_time_limit(2m)
  var booth = Booth(), wanted = shopping_list().reversed()
  while Standing.for_pay(booth.album.best_pay()) != :best_in_fair and booth.peep_count < 500 {
    _ = booth.show(Tumble { motion: :turn, seed: booth.peep_count })
    if wanted.last() is some(ware) and booth.buy(ware) { _ = wanted.pop() }
    if booth.peep_count % 30 == 0 { prune(edit booth) }
  }

  expect 150 < booth.peep_count < 500
}
